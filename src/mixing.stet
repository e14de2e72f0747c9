// Sums of multiples of some lists of numbers. Only claims and proofs use this module.
import ./vector { Values }

// One number of the sum of the `parts`, each times its weight.
pub spec fn mixed(parts: [Values], weights: [Int], index: Size) -> Int {
  if parts.size == 0 or weights.size != parts.size { return 0 }

  last = parts.size - 1
  mixed(parts[..last], weights[..last], index) + weights[last] * parts[last].at(index)
}

// The weights are fractions, with `scale` as their common denominator.
pub spec data Recipe { scale: Int, weights: List<Int> }

pub spec fn Recipe.makes(self, values: Values, parts: [Values]) -> Bool {
  @scale != 0
    and @weights.size == parts.size
    and every index: Size { @scale * values.at(index) == mixed(parts, @weights, index) }
}

pub spec fn is_mix_of(values: Values, parts: [Values]) -> Bool {
  any recipe: Recipe { recipe.makes(values, parts) }
}

// The only way to make 0 is to take none of each part, so no part is a mix of the others.
pub spec fn are_independent(parts: [Values]) -> Bool {
  every recipe: Recipe {
    if recipe.makes(Values { numbers: [] }, parts) {
      every weight in recipe.weights { weight == 0 }
    }
  }
}

// Returns a x - b y.
pub spec fn combination(a: Int, x: Values, b: Int, y: Values) -> Values {
  opaque

  claim every index: Size { result.at(index) == a * x.at(index) - b * y.at(index) }

  size = max(x.numbers.size, y.numbers.size)
  Values { numbers: range_list(0, size).map(index => a * x.at(index) - b * y.at(index)) }
}

// Returns 1 at `one`, and 0 everywhere else.
pub spec fn unit(one: Int) -> Values {
  opaque

  require one >= 0
  claim every index: Int {
    result.at(index) == if index == one { 1 } else { 0 }
  }

  Values { numbers: range_list(0, one + 1).map(index => if index == one { 1 } else { 0 }) }
}

pub spec fn mix(parts: [Values], weights: [Int]) -> Values {
  opaque

  claim every index: Size { result.at(index) == mixed(parts, weights, index) }

  if parts.size == 0 or weights.size != parts.size { return Values { numbers: [] } }

  last = parts.size - 1
  combination(1, mix(parts[..last], weights[..last]), -weights[last], parts[last])
}

// If a x - b last can be made without the last part, then x can be made with it.
pub proof fn one_more_part(recipe: Recipe, parts: [Values], a: Int, x: Values, b: Int) {
  require parts.size > 0, a != 0
  require recipe.makes(combination(a, x, b, parts[parts.size - 1]), parts[..parts.size - 1])
  claim Recipe { scale: recipe.scale * a, weights: recipe.weights + [recipe.scale * b] }.makes(
    x, parts,
  )
}

pub proof fn mix_is_zero_at(values: Values, parts: [Values], index: Size) {
  require is_mix_of(values, parts), every each in parts { each.at(index) == 0 }
  claim values.at(index) == 0
}

// A part that was 0 could be taken by itself to make 0.
pub proof fn none_is_zero(parts: [Values], one: Size) {
  require are_independent(parts), one < parts.size
  claim not parts[one].is_zero()

  weights = range_list(0, parts.size).map(at => if at == one { 1 } else { 0 })
  if parts[one].is_zero() {
    prove Recipe { scale: 1, weights }.makes(Values { numbers: [] }, parts)
  }
}
