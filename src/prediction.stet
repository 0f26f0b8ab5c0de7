// Predicts each corner of an outline from the two edges before it.
//
// Differences wrap around at 64 bits, so any two points have one, and adding it back is exact. A
// bad prediction can only cost space.
import ./survey { Point }

// The way from one point to the next.
pub data Step { x: Int, y: Int }

const no_step = Step { x: 0, y: 0 }

pub fn step_between(from: Point, to: Point) -> Step {
  Step { x: to.x -% from.x, y: to.y -% from.y }
}

pub fn point_after(from: Point, step: Step) -> Point {
  Point { x: from.x +% step.x, y: from.y +% step.y }
}

// The last two steps of a walk. One that hasn't been taken yet is zero.
pub data Heading { last: Step = no_step, before_last: Step = no_step }

pub fn Heading.advance(edit self, step: Step) {
  @before_last = @last
  @last = step
}

pub type Predictor = straight | square | parallelogram

pub type Prediction =
  | blind                // there's no edge to go by
  | straight(Step)       // the step is in this direction, and of any length
  | square(Step)         // the same, to the left or the right
  | parallelogram(Step)  // the step is this one

// A parallelogram takes two edges to complete, so after only one it turns square.
pub fn Predictor.predict(self, heading: Heading) -> Prediction {
  Heading { last, before_last } = heading
  if last == no_step { return :blind }
  if self is :straight { return :straight(last) }
  if self is :parallelogram and before_last != no_step {
    return :parallelogram(Step { x: 0 -% before_last.x, y: 0 -% before_last.y })
  }

  :square(Step { x: 0 -% last.y, y: last.x })
}

// The two numbers that are stored for a step. If only its direction was predicted, they're how far
// it runs along that direction's main axis, and by how much it misses the line on the other axis.
// Otherwise they're its errors in x and y.
pub data Residual { first: Int, second: Int }

pub fn Prediction.residual(self, step: Step) -> Residual {
  claim never panics

  match self {
    :blind => Residual { first: step.x, second: step.y }
    :parallelogram(guess) => Residual { first: step.x -% guess.x, second: step.y -% guess.y }
    :straight(direction) | :square(direction) => {
      (run, rise) = if is_steep(direction) { (step.y, step.x) } else { (step.x, step.y) }
      Residual { first: run, second: rise -% rise_over(run, direction) }
    }
  }
}

pub fn Prediction.step(self, residual: Residual) -> Step {
  claim never panics

  Residual { first, second } = residual
  match self {
    :blind => Step { x: first, y: second }
    :parallelogram(guess) => Step { x: first +% guess.x, y: second +% guess.y }
    :straight(direction) | :square(direction) => {
      rise = second +% rise_over(first, direction)
      if is_steep(direction) { Step { x: rise, y: first } } else { Step { x: first, y: rise } }
    }
  }
}

// Any corner is restored exactly, whatever was predicted for it.
pub proof fn corner_is_restored(prediction: Prediction, from: Point, to: Point) {
  claim point_after(from, prediction.step(prediction.residual(step_between(from, to)))) == to
}

// Slopes are only followed for steps of up to 1,073 km, whose products fit in an Int.
const longest = 1 << 30

fn is_short(length: Int) -> Bool { -longest <= length <= longest }

// Whether a direction's main axis is y.
fn is_steep(direction: Step) -> Bool {
  is_short(direction.x) and is_short(direction.y) and direction.y.abs() > direction.x.abs()
}

// Returns how far a line moves on its other axis while it moves by `run` on its main one, to the
// nearest millimeter.
fn rise_over(run: Int, direction: Step) -> Int {
  Step { x, y } = direction
  (main, other) = if is_steep(direction) { (y, x) } else { (x, y) }
  if main == 0 or not (is_short(main) and is_short(other) and is_short(run)) { return 0 }

  product = run * other
  half = main.abs() / 2
  (if product < 0 { product - half } else { product + half }) / main
}

// The fast path works with sizes, and puts the sign in last. These say that it comes to the same.
pub spec fn climb_over(length: Int, main: Int, other: Int) -> Int {
  require main > 0

  (length * other + main / 2) / main
}

pub spec fn signed_climb(last: Step, is_square: Bool, run: Int) -> Int {
  climb =
    climb_over(run.abs(), max(max(last.x.abs(), last.y.abs()), 1), min(last.x.abs(), last.y.abs()))
  if (((last.x < 0) != (last.y < 0)) != is_square) != (run < 0) { -climb } else { climb }
}

pub spec fn runs_on_y(last: Step, is_square: Bool) -> Bool {
  if is_square { last.x.abs() > last.y.abs() } else { last.y.abs() > last.x.abs() }
}

proof fn rise_has_sign(run: Int, main: Int, other: Int) {
  require main != 0
  claim (if run * other < 0 { run * other - main.abs() / 2 } else { run * other + main.abs() / 2 })
      / main
    == if ((main < 0) != (other < 0)) != (run < 0) {
      -climb_over(run.abs(), main.abs(), other.abs())
    } else {
      climb_over(run.abs(), main.abs(), other.abs())
    }
}

pub proof fn step_along(last: Step, is_square: Bool, residual: Residual) {
  require last != no_step, is_short(last.x), is_short(last.y), is_short(residual.first)
  claim {
    predictor: Predictor = if is_square { :square } else { :straight }
    rise = residual.second +% Int.wrap(signed_climb(last, is_square, residual.first))
    predictor.predict(Heading { last }).step(residual)
      == if runs_on_y(last, is_square) {
        Step { x: rise, y: residual.first }
      } else {
        Step { x: residual.first, y: rise }
      }
  }

  rise_along(last, is_square, residual.first)
}

pub proof fn rise_along(last: Step, is_square: Bool, run: Int) {
  require last != no_step, is_short(last.x), is_short(last.y), is_short(run)

  spec direction = if is_square { Step { x: 0 -% last.y, y: last.x } } else { last }
  claim is_steep(direction) == runs_on_y(last, is_square)
  claim rise_over(run, direction) == signed_climb(last, is_square, run)

  if is_steep(direction) {
    rise_has_sign(run, direction.y, direction.x)
  } else {
    rise_has_sign(run, direction.x, direction.y)
  }
}

pub spec fn Step.is_below(self, limit: Int) -> Bool { -limit < @x < limit and -limit < @y < limit }

pub proof fn residual_is_small(predictor: Predictor, heading: Heading, step: Step, limit: Int) {
  require limit <= longest,
    heading.last.is_below(limit),
    heading.before_last.is_below(limit),
    step.is_below(limit)

  spec residual = predictor.predict(heading).residual(step)
  claim residual.first.abs() < 2 * limit and residual.second.abs() < 2 * limit

  last = heading.last
  if last != no_step {
    is_square = predictor is not :straight
    run = if runs_on_y(last, is_square) { step.y } else { step.x }
    rise_along(last, is_square, run)
    climb_is_small(run.abs(), max(last.x.abs(), last.y.abs()), min(last.x.abs(), last.y.abs()))
  }
}

proof fn climb_is_small(length: Int, main: Int, other: Int) {
  require length >= 0, main > 0, 0 <= other <= main
  claim 0 <= climb_over(length, main, other) <= length
}

pub spec fn Step.has_32_bits(self) -> Bool {
  -(1 << 31) <= @x < 1 << 31 and -(1 << 31) <= @y < 1 << 31
}

pub proof fn residual_has_33_bits(predictor: Predictor, heading: Heading, step: Step) {
  require heading.last.has_32_bits(), heading.before_last.has_32_bits(), step.has_32_bits()

  spec residual = predictor.predict(heading).residual(step)
  claim -(1 << 32) <= residual.first < 1 << 32 and -(1 << 32) <= residual.second < 1 << 32

  last = heading.last
  is_square = predictor is not :straight
  run = if runs_on_y(last, is_square) { step.y } else { step.x }
  if last != no_step and is_short(last.x) and is_short(last.y) {
    rise_along(last, is_square, if is_short(run) { run } else { 0 })
    climb_is_small(run.abs(), max(last.x.abs(), last.y.abs()), min(last.x.abs(), last.y.abs()))
  }
}
