// The steps behind the proofs in snapshot.stet.
part of snapshot

spec fn names_identify(boats: [Boat]) -> Bool {
  every a in boats {
    every b in boats {
      if a.name == b.name { identical(a, b) }
    }
  }
}

proof fn name_order_is_unique(a: [Boat], b: [Boat]) {
  require is_permutation(a, b), names_identify(a)

  claim identical(in_name_order(a), in_name_order(b))

  permutation_sorted(in_name_order(a), in_name_order(b), (x, y) => x.name[..] < y.name[..])
}

proof fn counts_are_kept(boats: [Boat], now: F64, cut: Boat) {
  claim boats.filter_map(boat => boat_so_far(boat, now)).count_of(cut)
    == boats.map(boat => boat_so_far(boat, now)).count_of(some(cut))

  if boats.size > 0 { counts_are_kept(boats[..boats.size - 1], now, cut) }
}

proof fn sorted_boats_agree(a: Scene, b: Scene, now: F64) {
  require is_permutation(a.boats, b.boats)

  claim identical(Snapshot.of(a, now).boats, Snapshot.of(b, now).boats)

  first = a.boats.filter_map(boat => boat_so_far(boat, now))
  second = b.boats.filter_map(boat => boat_so_far(boat, now))
  prove every cut in first + second { first.count_of(cut) == second.count_of(cut) } by {
    counts_are_kept(a.boats, now, cut)
  }

  prove names_identify(a.boats)
  name_order_is_unique(first, second)
}

proof fn sorted_land_agrees(a: Scene, b: Scene) {
  require is_permutation(a.land, b.land)

  claim identical(land_in_order(a.land), land_in_order(b.land))

  prove every one in a.land {
    every other in a.land {
      if one.name == other.name { identical(one, other) }
    }
  }

  permutation_sorted(
    land_in_order(a.land),
    land_in_order(b.land),
    (x, y) => x.name[..] < y.name[..],
  )
}

spec fn names_are_distinct(boats: [Boat]) -> Bool {
  every later in 0..boats.size {
    every earlier in 0..later { boats[earlier].name != boats[later].name }
  }
}

proof fn names_stay_distinct(boats: [Boat], now: F64) {
  require names_are_distinct(boats)

  claim names_are_distinct(boats.filter_map(boat => boat_so_far(boat, now)))

  if boats.size > 0 {
    others = boats[..boats.size - 1]
    names_stay_distinct(others, now)
    prove every kept in others.filter_map(boat => boat_so_far(boat, now)) {
      kept.name != boats[boats.size - 1].name
    }
  }
}

proof fn kept_boats_are_given(boats: Fleet, now: F64) {
  spec started = boats.filter_map(boat => boat_so_far(boat, now))
  spec sorted = in_name_order(started)
  claim every kept in sorted {
    any boat in boats {
      not (boat.course[0].time > now) and is_boat_so_far(kept, boat, now)
    }
  }

  claim every later in 0..sorted.size {
    every earlier in 0..later { sorted[earlier].name < sorted[later].name }
  }

  names_stay_distinct(boats, now)
}
