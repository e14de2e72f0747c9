// Splitting a space of solutions into two that only share 0. Only claims and proofs use this
// module.
import ./mixing { Recipe, are_independent, combination, is_mix_of, mix, mixed }
import ./solver { Equation, Space, totals_combine }
import ./vector { Values }

// Two lists of numbers, over a common denominator.
spec data Halves { scale: Int, first: Values, second: Values }

spec fn Halves.make(self, values: Values, first: Space, second: Space) -> Bool {
  @scale != 0 and first.has(@first) and second.has(@second) and every index: Size {
    @scale * values.at(index) == @first.at(index) + @second.at(index)
  }
}

// Each solution of `whole` is one of `first` plus one of `second`.
pub spec fn cover(first: Space, second: Space, whole: Space) -> Bool {
  opaque

  every values: Values {
    if whole.has(values) {
      any halves: Halves { halves.make(values, first, second) }
    }
  }
}

pub spec fn only_share_zero(first: Space, second: Space) -> Bool {
  every values: Values {
    if first.has(values) and second.has(values) { values.is_zero() }
  }
}

pub proof fn cover_at_first(whole: Space, second: Space) {
  claim cover(whole, second, whole)

  zero = mix([], [])
  prove every values: Values {
    if whole.has(values) {
      Halves { scale: 1, first: values, second: zero }.make(values, whole, second)
    }
  }
}

// The first space can take on an equation, if what that rules out is left to the second.
pub proof fn still_cover(
  first: Space,
  narrowed: Space,
  equation: Equation,
  second: Space,
  whole: Space,
) {
  require cover(first, second, whole)
  require every values: Values {
    narrowed.has(values) == (first.has(values) and equation.total(values) == 0)
  }

  require any common: Values {
    first.has(common) and second.has(common) and equation.total(common) != 0
  }

  claim cover(narrowed, second, whole)

  prove every common: Values {
    every values: Values {
      every halves: Halves {
        if first.has(common)
            and second.has(common)
            and equation.total(common) != 0
            and halves.make(values, first, second) {
          any moved: Halves { moved.make(values, narrowed, second) }
        }
      }
    }
  } by {
    // Move as much of the common solution from one half to the other as satisfies the equation.
    (a, b) = (equation.total(common), equation.total(halves.first))
    less = combination(a, halves.first, b, common)
    more = combination(a, halves.second, -b, common)
    first.has_combination(1, less, a, halves.first, b, common)
    second.has_combination(1, more, a, halves.second, -b, common)
    totals_combine(1, less, a, halves.first, b, common)
    prove Halves { scale: a * halves.scale, first: less, second: more }.make(
      values, narrowed, second,
    )
  }
}

// If two spaces split a third, their bases join to make a basis of it.
pub proof fn bases_join(first: Space, second: Space, whole: Space) {
  require cover(first, second, whole), only_share_zero(first, second)
  require every values: Values {
    if first.has(values) { whole.has(values) }
  }

  claim are_independent(first.parts() + second.parts()) by { bases_are_independent(first, second) }
  claim every values: Values {
    if whole.has(values) { is_mix_of(values, first.parts() + second.parts()) }
  } by {
    bases_make(values, first, second, whole)
  }

  // The first is empty just when the second is the whole.
  claim (first.basis.size == 0) == every values: Values {
    if whole.has(values) { second.has(values) }
  } by {
    empty_if_second_is_whole(first, second, whole)
  }
}

proof fn empty_if_second_is_whole(first: Space, second: Space, whole: Space) {
  require cover(first, second, whole), only_share_zero(first, second)
  require every values: Values {
    if first.has(values) { whole.has(values) }
  }

  claim (first.basis.size == 0) == every values: Values {
    if whole.has(values) { second.has(values) }
  }

  if first.basis.size == 0 {
    prove every values: Values {
      if whole.has(values) { second.has(values) }
    } by {
      bases_make(values, first, second, whole)
      second.is_spanned(values)
    }
  }
}

// The two bases together make every solution of the whole.
proof fn bases_make(values: Values, first: Space, second: Space, whole: Space) {
  require cover(first, second, whole), whole.has(values)
  claim is_mix_of(values, first.parts() + second.parts())

  prove every halves: Halves {
    if halves.make(values, first, second) { is_mix_of(values, first.parts() + second.parts()) }
  } by {
    // Each half is a mix of its own space's basis.
    first.is_spanned(halves.first)
    second.is_spanned(halves.second)
    sum_is_mix(values, halves, first.parts(), second.parts())
  }
}

proof fn sum_is_mix(values: Values, halves: Halves, left: [Values], right: [Values]) {
  require halves.scale != 0, is_mix_of(halves.first, left), is_mix_of(halves.second, right)
  require every index: Size {
    halves.scale * values.at(index) == halves.first.at(index) + halves.second.at(index)
  }

  claim is_mix_of(values, left + right)

  prove every a: Recipe {
    every b: Recipe {
      if a.makes(halves.first, left) and b.makes(halves.second, right) {
        is_mix_of(values, left + right)
      }
    }
  } by {
    (left_weights, right_weights) =
      (a.weights.map(weight => b.scale * weight), b.weights.map(weight => a.scale * weight))
    both = Recipe { scale: a.scale * b.scale * halves.scale, weights: left_weights + right_weights }
    prove every index: Size {
      both.scale * values.at(index) == mixed(left + right, both.weights, index)
    } by {
      mixed_joins(left, left_weights, right, right_weights, index)
      mixed_scales(left, a.weights, b.scale, left_weights, index)
      mixed_scales(right, b.weights, a.scale, right_weights, index)
    }
  }
}

proof fn bases_are_independent(first: Space, second: Space) {
  require only_share_zero(first, second)
  claim are_independent(first.parts() + second.parts())

  prove every recipe: Recipe {
    if recipe.makes(Values { numbers: [] }, first.parts() + second.parts()) {
      every weight in recipe.weights { weight == 0 }
    }
  } by {
    // The two mixes cancel, so each is in both spaces.
    (a, b) = (recipe.weights[..first.basis.size], recipe.weights[first.basis.size..])
    (left, right) = (mix(first.parts(), a), mix(second.parts(), b))
    prove every index: Size { left.at(index) == -right.at(index) } by {
      mixed_joins(first.parts(), a, second.parts(), b, index)
    }

    first.has_mix(first.parts(), a)
    second.has_mix(second.parts(), b)
    second.has_combination(1, left, 0, right, 1, right)
    zero_takes_nothing(first, a)
    zero_takes_nothing(second, b)
  }
}

// Each member of a basis has an unknown to itself, which shows how much of it is in a mix.
proof fn zero_takes_nothing(space: Space, weights: [Int]) {
  require weights.size == space.basis.size, mix(space.parts(), weights).is_zero()
  claim every i in 0..weights.size { weights[i] == 0 } by {
    free = space.basis[i].free_unknown
    only_one_counts(space.parts(), weights, free, i)
  }
}

proof fn only_one_counts(parts: [Values], weights: [Int], index: Size, one: Size) {
  require weights.size == parts.size,
    every i in 0..parts.size { i == one or parts[i].at(index) == 0 }
  claim mixed(parts, weights, index)
    == if one < parts.size { weights[one] * parts[one].at(index) } else { 0 }

  if parts.size > 0 {
    only_one_counts(parts[..parts.size - 1], weights[..parts.size - 1], index, one)
  }
}

proof fn mixed_joins(left: [Values], a: [Int], right: [Values], b: [Int], index: Size) {
  require a.size == left.size, b.size == right.size
  claim mixed(left + right, a + b, index) == mixed(left, a, index) + mixed(right, b, index)

  if right.size > 0 {
    last = right.size - 1
    mixed_joins(left, a, right[..last], b[..last], index)
  }
}

proof fn mixed_scales(parts: [Values], weights: [Int], factor: Int, scaled: [Int], index: Size) {
  require weights.size == parts.size, scaled.size == parts.size
  require every i in 0..parts.size { scaled[i] == factor * weights[i] }
  claim mixed(parts, scaled, index) == factor * mixed(parts, weights, index)

  if parts.size > 0 {
    last = parts.size - 1
    mixed_scales(parts[..last], weights[..last], factor, scaled[..last], index)
  }
}
