// The steps behind the proofs in snapshot.stet.
part of snapshot

spec fn names_identify(boats: [Boat]) -> Bool {
  every a in boats {
    every b in boats {
      if a.name == b.name { identical(a, b) }
    }
  }
}

proof fn name_order_is_unique(a: [Boat], b: [Boat]) {
  require is_permutation(a, b), names_identify(a)

  claim identical(in_name_order(a), in_name_order(b))

  permutation_sorted(in_name_order(a), in_name_order(b), (x, y) => x.name[..] < y.name[..])
}

proof fn counts_are_kept(boats: [Boat], now: F64, cut: Boat) {
  claim boats.filter_map(boat => boat_so_far(boat, now)).count_of(cut)
    == boats.map(boat => boat_so_far(boat, now)).count_of(some(cut))

  if boats.size > 0 { counts_are_kept(boats[..boats.size - 1], now, cut) }
}

proof fn sorted_boats_agree(a: Scene, b: Scene, now: F64) {
  require is_permutation(a.boats, b.boats)

  claim identical(Snapshot.of(a, now).boats, Snapshot.of(b, now).boats)

  first = a.boats.filter_map(boat => boat_so_far(boat, now))
  second = b.boats.filter_map(boat => boat_so_far(boat, now))
  prove every cut in first + second { first.count_of(cut) == second.count_of(cut) } by {
    counts_are_kept(a.boats, now, cut)
  }

  prove names_identify(a.boats)
  name_order_is_unique(first, second)
}
