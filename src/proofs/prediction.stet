// Lemmas for the fast path's arithmetic, in fast/offers.stet and fast/plotting.stet.
part of prediction

// The fast path works with sizes, and puts the sign in last. These say that it comes to the same.
pub spec fn climb_over(length: Int, main: Int, other: Int) -> Int {
  require main > 0

  (length * other + main / 2) / main
}

pub spec fn signed_climb(last: Step, is_square: Bool, run: Int) -> Int {
  climb =
    climb_over(run.abs(), max(max(last.x.abs(), last.y.abs()), 1), min(last.x.abs(), last.y.abs()))
  if (((last.x < 0) != (last.y < 0)) != is_square) != (run < 0) { -climb } else { climb }
}

pub spec fn runs_on_y(last: Step, is_square: Bool) -> Bool {
  if is_square { last.x.abs() > last.y.abs() } else { last.y.abs() > last.x.abs() }
}

proof fn rise_has_sign(run: Int, main: Int, other: Int) {
  require main != 0
  claim (if run * other < 0 { run * other - main.abs() / 2 } else { run * other + main.abs() / 2 })
      / main
    == if ((main < 0) != (other < 0)) != (run < 0) {
      -climb_over(run.abs(), main.abs(), other.abs())
    } else {
      climb_over(run.abs(), main.abs(), other.abs())
    }
}

pub proof fn step_along(last: Step, is_square: Bool, residual: Residual) {
  require last != no_step, is_short(last.x), is_short(last.y), is_short(residual.first)
  claim {
    predictor: Predictor = if is_square { :square } else { :straight }
    rise = residual.second +% Int.wrap(signed_climb(last, is_square, residual.first))
    predictor.predict(Heading { last }).step(residual)
      == if runs_on_y(last, is_square) {
        Step { x: rise, y: residual.first }
      } else {
        Step { x: residual.first, y: rise }
      }
  }

  rise_along(last, is_square, residual.first)
}

pub proof fn rise_along(last: Step, is_square: Bool, run: Int) {
  require last != no_step, is_short(last.x), is_short(last.y), is_short(run)

  spec direction = if is_square { Step { x: 0 -% last.y, y: last.x } } else { last }
  claim is_steep(direction) == runs_on_y(last, is_square)
  claim rise_over(run, direction) == signed_climb(last, is_square, run)

  if is_steep(direction) {
    rise_has_sign(run, direction.y, direction.x)
  } else {
    rise_has_sign(run, direction.x, direction.y)
  }
}

pub spec fn Step.is_below(self, limit: Int) -> Bool { -limit < @x < limit and -limit < @y < limit }

pub proof fn residual_is_small(predictor: Predictor, heading: Heading, step: Step, limit: Int) {
  require limit <= longest,
    heading.last.is_below(limit),
    heading.before_last.is_below(limit),
    step.is_below(limit)

  spec residual = predictor.predict(heading).residual(step)
  claim residual.first.abs() < 2 * limit and residual.second.abs() < 2 * limit

  last = heading.last
  if last != no_step {
    is_square = predictor is not :straight
    run = if runs_on_y(last, is_square) { step.y } else { step.x }
    rise_along(last, is_square, run)
    climb_is_small(run.abs(), max(last.x.abs(), last.y.abs()), min(last.x.abs(), last.y.abs()))
  }
}

proof fn climb_is_small(length: Int, main: Int, other: Int) {
  require length >= 0, main > 0, 0 <= other <= main
  claim 0 <= climb_over(length, main, other) <= length
}

pub spec fn Step.has_32_bits(self) -> Bool {
  -(1 << 31) <= @x < 1 << 31 and -(1 << 31) <= @y < 1 << 31
}

pub proof fn residual_has_33_bits(predictor: Predictor, heading: Heading, step: Step) {
  require heading.last.has_32_bits(), heading.before_last.has_32_bits(), step.has_32_bits()

  spec residual = predictor.predict(heading).residual(step)
  claim -(1 << 32) <= residual.first < 1 << 32 and -(1 << 32) <= residual.second < 1 << 32

  last = heading.last
  is_square = predictor is not :straight
  run = if runs_on_y(last, is_square) { step.y } else { step.x }
  if last != no_step and is_short(last.x) and is_short(last.y) {
    rise_along(last, is_square, if is_short(run) { run } else { 0 })
    climb_is_small(run.abs(), max(last.x.abs(), last.y.abs()), min(last.x.abs(), last.y.abs()))
  }
}
