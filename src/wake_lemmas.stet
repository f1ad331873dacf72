// The steps behind the proofs in wake.stet.
part of wake

proof fn step_is_during(from: F64, to: F64, step: F64, count: F64) {
  require -1e10 <= from < to <= 1e10, 0.0 <= step <= count <= 1e19, 1.0 <= count

  claim from <= from + (to - from) * (step + 0.5) / count
}

// `after` is `before`, and then pairs that were shed on this leg by now.
spec fn adds_along(leg: Leg, length: F64, now: F64, before: [Train], after: [Train]) -> Bool {
  before.size <= after.size
    and (after.size - before.size) % 2 == 0
    and every index in 0..before.size { identical(after[index], before[index]) }
    and every index in before.size..after.size { not (after[index].born > now) }
    and every index in before.size..after.size - 1 {
      if (index - before.size) % 2 == 0 { is_shed_on(leg, length, after[index], after[index + 1]) }
    }
}

proof fn one_more_pair(
  leg: Leg,
  length: F64,
  now: F64,
  before: [Train],
  after: [Train],
  at_bow: Train,
  at_stern: Train,
) {
  require adds_along(leg, length, now, before, after)
  require is_shed_on(leg, length, at_bow, at_stern), not (at_bow.born > now)

  claim adds_along(leg, length, now, before, after + [at_bow] + [at_stern])
}

proof fn one_more_leg(
  legs: [Leg],
  leg: Leg,
  length: F64,
  now: F64,
  before: [Train],
  after: [Train],
) {
  require any known in legs { identical(known, leg) }
  require are_shed_along(legs, length, before), adds_along(leg, length, now, before, after)

  claim are_shed_along(legs, length, after)
}

proof fn legs_are_ordered(waypoints: Course, legs: [Leg]) {
  require legs.size == waypoints.size - 1
  require every index, leg in legs {
    identical(leg.from, waypoints[index]) and identical(leg.to, waypoints[index + 1])
  }

  claim every later in 0..legs.size {
    every earlier in 0..later { legs[earlier].to.time <= legs[later].from.time }
  }
}

// The bow is as far as it has got along the first `count` legs.
spec fn has_sailed(legs: [Leg], count: Int, now: F64, bow: Point) -> Bool {
  require 0 <= count <= legs.size, legs.size > 0

  if count == 0 { return identical(bow, legs[0].from.place()) }
  leg = legs[count - 1]
  not (leg.from.time >= now) and identical(bow, leg.place_at(min(now, leg.to.time)))
}
