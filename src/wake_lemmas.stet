// The steps behind the proofs in wake.stet.
part of wake

proof fn one_more_pair(
  legs: [Leg],
  leg: Leg,
  length: F64,
  before: [Train],
  at_bow: Train,
  at_stern: Train,
) {
  require any known in legs { identical(known, leg) }
  require are_shed_along(legs, length, before), is_shed_on(leg, length, at_bow, at_stern)

  claim are_shed_along(legs, length, before + [at_bow] + [at_stern])
}
