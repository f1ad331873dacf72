// The steps behind the proofs in course.stet.
part of course

proof fn whole_chord_arrives(from: F64, to: F64, share: F64, bulge: F64) {
  require -1e8 <= from <= 1e8, -1e8 <= to <= 1e8

  claim if share == 1.0 and bulge.abs() <= 1e-9 {
    (from + (to - from) * share + bulge - to).abs() <= 1e-6
  }
}

proof fn runs_agree(a: [Waypoint], b: [Waypoint], length: F64) {
  require 1 <= a.size <= b.size
  require every index in 0..a.size { identical(a[index], b[index]) }

  claim if legs(a, length) returns short and legs(b, length) returns long {
    identical(short, long[..short.size])
  }

  if legs(a, length) returns short and legs(b, length) returns _ {
    prove every done in 0..a.size {
      identical(legs.given(a, length).after(done).all, legs.given(b, length).after(done).all)
        and identical(
          legs.given(a, length).after(done).last_move,
          legs.given(b, length).after(done).last_move,
        )
    }

    prove every done in a.size - 1..b.size {
      legs.given(b, length).after(done).all.size == done
        and identical(legs.given(b, length).after(done).all[..short.size], short)
    }
  }
}

proof fn longer_goes_farther(speed: F64, shorter: F64, longer: F64) {
  require 0.0 < speed <= 100.0, -1e11 <= shorter <= longer <= 1e11

  claim speed * shorter <= speed * longer
}
