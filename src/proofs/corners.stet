part of corners

// The two steps of a heading, and then the step to each point after the first.
pub spec fn steps_of(heading: Heading, points: [Point]) -> [Step] {
  claim result.size == max(points.size, 1) + 1
    and result[0] == heading.before_last
    and result[1] == heading.last
  claim every at in 1..points.size { result[at + 1] == step_between(points[at - 1], points[at]) }

  [heading.before_last, heading.last]
    + range_list(1, points.size).map(at => if 0 < at < points.size {
      step_between(points[at - 1], points[at])
    } else {
      heading.last
    })
}

spec fn heading_at(steps: [Step], point: Int) -> Heading {
  require 0 < point < steps.size

  Heading { last: steps[point], before_last: steps[point - 1] }
}

spec fn best_for(words: Words, steps: [Step]) -> Predictor {
  straight = words.arc_bits(:straight, steps).size
  square = words.arc_bits(:square, steps).size
  parallelogram = words.arc_bits(:parallelogram, steps).size
  if straight <= min(square, parallelogram) { return :straight }
  if square <= parallelogram { :square } else { :parallelogram }
}

spec fn events_for(numbers: ((Field, u64), (Field, u64))) -> [Event] {
  [:number(numbers.0.0, numbers.0.1), :number(numbers.1.0, numbers.1.1)]
}

// A log, once it has a predictor and the first `count` points.
spec fn log_after(log: [Event], predictor: Predictor, steps: [Step], count: Int) -> [Event] {
  claim log.is_prefix_of(result)

  if not 0 < count <= steps.size - 2 { return log + [:number(:predictor, u64(Int(predictor)))] }
  log_after(log, predictor, steps, count - 1)
    + events_for(numbers_for(predictor, heading_at(steps, count), steps[count + 1]))
}

// A log, once a path has been written.
pub spec fn with_points(log: [Event], heading: Heading, points: [Point]) -> [Event] {
  claim log.is_prefix_of(result)

  steps = steps_of(heading, points)
  log_after(log, best_for(words_after(log), steps), steps, points.size - 1)
}

proof fn log_grows(log: [Event], predictor: Predictor, steps: [Step], fewer: Int, count: Int) {
  require 0 <= fewer <= count <= steps.size - 2
  decreases count
  claim log_after(log, predictor, steps, fewer)
    .is_prefix_of(log_after(log, predictor, steps, count))

  if fewer < count { log_grows(log, predictor, steps, fewer, count - 1) }
}

proof fn two_events_are_next(log: [Event], numbers: ((Field, u64), (Field, u64)), plan: [Event]) {
  require (log + events_for(numbers)).is_prefix_of(plan)
  claim plan.get(log.size) == events_for(numbers)[0]
    and plan.get(log.size + 1) == events_for(numbers)[1]
}
