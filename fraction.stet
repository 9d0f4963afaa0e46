// Schoolbook fractions, which the package's claims are written in. Nothing here is compiled.

// The bottom is meant to be positive. A Fraction needn't be in lowest terms, so compare two of them
// with `equals` and not with ==.
pub spec data Fraction { top: Int, bottom: Int }

pub spec fn whole(n: Int) -> Fraction { Fraction { top: n, bottom: 1 } }

pub spec fn Fraction.equals(self, other: Fraction) -> Bool {
  @top * other.bottom == other.top * @bottom
}

pub spec fn Fraction.is_below(self, other: Fraction) -> Bool {
  @top * other.bottom < other.top * @bottom
}

pub spec fn Fraction.plus(self, other: Fraction) -> Fraction {
  Fraction { top: @top * other.bottom + other.top * @bottom, bottom: @bottom * other.bottom }
}

pub spec fn Fraction.minus(self, other: Fraction) -> Fraction {
  Fraction { top: @top * other.bottom - other.top * @bottom, bottom: @bottom * other.bottom }
}

pub spec fn Fraction.times(self, other: Fraction) -> Fraction {
  Fraction { top: @top * other.top, bottom: @bottom * other.bottom }
}

pub spec fn total(terms: [Fraction]) -> Fraction {
  claim if every term in terms { term.bottom > 0 } { result.bottom > 0 }

  last = terms.last() else return whole(0)
  total(terms[..terms.size - 1]).plus(last)
}

// A running sum stays equal to the total of its terms when one more is added.
pub proof fn total_grows(terms: [Fraction], sum: Fraction, term: Fraction, next: Fraction) {
  require sum.bottom > 0, term.bottom > 0
  require sum.equals(total(terms)), next.equals(sum.plus(term))

  claim next.equals(total(terms + [term]))

  prove total(terms + [term]) == total(terms).plus(term)
  prove sum.plus(term).equals(total(terms).plus(term))

  equals_is_transitive(next, sum.plus(term), total(terms).plus(term))
}

pub proof fn equals_is_transitive(a: Fraction, b: Fraction, c: Fraction) {
  require b.bottom > 0, a.equals(b), b.equals(c)

  claim a.equals(c)
}
