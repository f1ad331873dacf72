// The steps behind the proofs in voyage.stet.
part of voyage

proof fn step_is_during(from: F64, to: F64, step: F64, count: F64) {
  require -1e10 <= from < to <= 1e10, 0.0 <= step <= count <= 1e19, 1.0 <= count

  claim from <= from + (to - from) * (step + 0.5) / count
}

proof fn legs_are_ordered(waypoints: Course, legs: [Leg]) {
  require legs.size == waypoints.size - 1
  require every index, leg in legs {
    identical(leg.from, waypoints[index]) and identical(leg.to, waypoints[index + 1])
  }

  claim every later in 0..legs.size {
    every earlier in 0..later { legs[earlier].to.time <= legs[later].from.time }
  }
}

// The bow is as far as it has got along the first `count` legs.
spec fn has_sailed(legs: [Leg], count: Int, now: F64, bow: Point) -> Bool {
  require 0 <= count <= legs.size, legs.size > 0

  if count == 0 { return identical(bow, legs[0].from.place()) }
  leg = legs[count - 1]
  not (leg.from.time >= now) and identical(bow, leg.place_at(min(now, leg.to.time)))
}
