// School arithmetic on fractions, for claims to compare the program's with. It's never built.

// It isn't reduced, so compare two with `is_same`.
pub spec data Ratio { top: Int, bottom: Int }

pub spec fn Ratio.is_same(self, other: Ratio) -> Bool {
  @bottom > 0 and other.bottom > 0 and @top * other.bottom == other.top * @bottom
}

pub spec fn Ratio.is_below(self, other: Ratio) -> Bool { @top * other.bottom < other.top * @bottom }

pub spec fn Ratio.negated(self) -> Ratio { Ratio { top: -@top, bottom: @bottom } }

pub spec fn Ratio.inverse(self) -> Ratio {
  if @top < 0 {
    Ratio { top: -@bottom, bottom: -@top }
  } else {
    Ratio { top: @bottom, bottom: @top }
  }
}

pub spec fn Ratio.plus(self, other: Ratio) -> Ratio {
  Ratio { top: @top * other.bottom + other.top * @bottom, bottom: @bottom * other.bottom }
}

pub spec fn Ratio.times(self, other: Ratio) -> Ratio {
  Ratio { top: @top * other.top, bottom: @bottom * other.bottom }
}

pub spec fn Ratio.power(self, exponent: Int) -> Ratio {
  decreases max(exponent, -exponent)

  if exponent == 0 { return Ratio { top: 1, bottom: 1 } }
  if exponent > 0 {
    @power(exponent - 1).times(self)
  } else {
    @power(exponent + 1).times(@inverse())
  }
}

pub proof fn same_in_turn(a: Ratio, b: Ratio, c: Ratio) {
  require a.is_same(b), b.is_same(c)
  claim a.is_same(c)
}

// No answer depends on whether the operands were reduced first.
pub proof fn same_answers(a: Ratio, b: Ratio, like_a: Ratio, like_b: Ratio) {
  require a.is_same(like_a), b.is_same(like_b)
  claim a.plus(b).is_same(like_a.plus(like_b))
  claim a.times(b).is_same(like_a.times(like_b))
  claim a.is_below(b) == like_a.is_below(like_b)
}

pub proof fn same_powers(a: Ratio, like_a: Ratio, exponent: Int) {
  require a.is_same(like_a)
  decreases max(exponent, -exponent)
  claim if exponent >= 0 or a.top != 0 { a.power(exponent).is_same(like_a.power(exponent)) }

  if exponent > 0 { same_powers(a, like_a, exponent - 1) }

  if exponent < 0 and a.top != 0 {
    same_powers(a, like_a, exponent + 1)
    same_answers(a.power(exponent + 1), a.inverse(), like_a.power(exponent + 1), like_a.inverse())
  }
}
