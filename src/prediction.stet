// Predicts each corner of an outline from the two edges before it.
//
// Differences wrap around at 64 bits, so any two points have one, and adding it back is exact. A
// bad prediction can only cost space.
part proofs/prediction

import ./survey { Point }

// The way from one point to the next.
pub data Step { x: Int, y: Int }

const no_step = Step { x: 0, y: 0 }

pub fn step_between(from: Point, to: Point) -> Step {
  Step { x: to.x -% from.x, y: to.y -% from.y }
}

pub fn point_after(from: Point, step: Step) -> Point {
  Point { x: from.x +% step.x, y: from.y +% step.y }
}

// The last two steps of a walk. One that hasn't been taken yet is zero.
pub data Heading { last: Step = no_step, before_last: Step = no_step }

pub fn Heading.advance(edit self, step: Step) {
  @before_last = @last
  @last = step
}

pub type Predictor = straight | square | parallelogram

pub type Prediction =
  | blind                // there's no edge to go by
  | straight(Step)       // the step is in this direction, and of any length
  | square(Step)         // the same, to the left or the right
  | parallelogram(Step)  // the step is this one

// A parallelogram takes two edges to complete, so after only one it turns square.
pub fn Predictor.predict(self, heading: Heading) -> Prediction {
  Heading { last, before_last } = heading
  if last == no_step { return :blind }
  if self is :straight { return :straight(last) }
  if self is :parallelogram and before_last != no_step {
    return :parallelogram(Step { x: 0 -% before_last.x, y: 0 -% before_last.y })
  }

  :square(Step { x: 0 -% last.y, y: last.x })
}

// The two numbers that are stored for a step. If only its direction was predicted, they're how far
// it runs along that direction's main axis, and by how much it misses the line on the other axis.
// Otherwise they're its errors in x and y.
pub data Residual { first: Int, second: Int }

pub fn Prediction.residual(self, step: Step) -> Residual {
  claim never panics

  match self {
    :blind => Residual { first: step.x, second: step.y }
    :parallelogram(guess) => Residual { first: step.x -% guess.x, second: step.y -% guess.y }
    :straight(direction) | :square(direction) => {
      (run, rise) = if is_steep(direction) { (step.y, step.x) } else { (step.x, step.y) }
      Residual { first: run, second: rise -% rise_over(run, direction) }
    }
  }
}

pub fn Prediction.step(self, residual: Residual) -> Step {
  claim never panics

  Residual { first, second } = residual
  match self {
    :blind => Step { x: first, y: second }
    :parallelogram(guess) => Step { x: first +% guess.x, y: second +% guess.y }
    :straight(direction) | :square(direction) => {
      rise = second +% rise_over(first, direction)
      if is_steep(direction) { Step { x: rise, y: first } } else { Step { x: first, y: rise } }
    }
  }
}

// Any corner is restored exactly, whatever was predicted for it.
pub proof fn corner_is_restored(prediction: Prediction, from: Point, to: Point) {
  claim point_after(from, prediction.step(prediction.residual(step_between(from, to)))) == to
}

// Slopes are only followed for steps of up to 1,073 km, whose products fit in an Int.
const longest = 1 << 30

fn is_short(length: Int) -> Bool { -longest <= length <= longest }

// Whether a direction's main axis is y.
fn is_steep(direction: Step) -> Bool {
  is_short(direction.x) and is_short(direction.y) and direction.y.abs() > direction.x.abs()
}

// Returns how far a line moves on its other axis while it moves by `run` on its main one, to the
// nearest millimeter.
fn rise_over(run: Int, direction: Step) -> Int {
  Step { x, y } = direction
  (main, other) = if is_steep(direction) { (y, x) } else { (x, y) }
  if main == 0 or not (is_short(main) and is_short(other) and is_short(run)) { return 0 }

  product = run * other
  half = main.abs() / 2
  (if product < 0 { product - half } else { product + half }) / main
}
