import ./test/support/fractions { over }

fn over_powers_of(primes: [u64]) -> Quantity {
  var bottom = Nat.from_u64(1)
  for prime in primes { bottom = bottom.mul(Nat.from_u64(prime).pow(200)) }
  over(Nat.from_u64(101), bottom)
}

// Each day's terms are those of the first times a short fraction.
fn days_like(terms: [Quantity]) -> List<List<Quantity>> {
  List.filled_by(5, day => terms.map(term => term.mul(Quantity(day + 1, 9 - day))))
}

test "days that are alike are added over one denominator, and an odd day is left out" {
  alike = days_like([over_powers_of([3, 5]), over_powers_of([5, 7])])
  odd = List.filled(each(2, 5), over_powers_of([7]))
  common = CommonDenominator.find(alike + [odd]) else panic("most of the days are alike")
  for terms in alike {
    expect common.total_of(terms)?.reduced_magnitude() == terms[0].add(terms[1])
  }

  expect common.total_of(odd) is none and common.total_of(alike[0][..1]) is none
  expect common.total_of([over_powers_of([5, 7]), over_powers_of([3, 5])]) is none
}

test "there's none where it would be far longer than the terms" {
  unrelated: List<u64> = [11, 13, 17, 19, 23, 29, 31, 37]
  expect CommonDenominator.find(days_like(unrelated.map(prime => over_powers_of([prime])))) is none
  expect CommonDenominator.find(unrelated.map(prime => List.filled(2, over_powers_of([prime]))))
    is none
}

test "there's none for a lone term, or for too few days" {
  expect CommonDenominator.find(days_like([over_powers_of([3, 5])])) is none
  expect CommonDenominator.find(days_like([over_powers_of([3, 5]), over_powers_of([5, 7])])[..2])
    is none
  expect CommonDenominator.find([]) is none
}
