part of fixed_forces

// Adding a self-stress to a balance gives another, in which the amount differs.
proof fn stress_changes(stresses: Space, example: Values, amount: Equation, stress: Values) {
  require solves(stresses, example), stresses.has(stress), amount.total(stress) != 0
  claim any values: Values {
    solves(stresses, values) and not agree(stresses, amount, example, values)
  }

  spec other = combination(1, example, 1, stress)
  totals_combine(1, other, 1, example, 1, stress)
}

// Two balances, each times the other's scale, differ by a self-stress.
proof fn no_stress_changes(stresses: Space, example: Values, amount: Equation) {
  require solves(stresses, example)
  require every stress in stresses.basis { amount.total_for(stress.vector) == 0 }
  claim every values: Values {
    if solves(stresses, values) { agree(stresses, amount, example, values) }
  } by {
    spec last = stresses.unknown_count
    spec stress = combination(example.at(last), values, values.at(last), example)
    totals_combine(1, stress, example.at(last), values, values.at(last), example)
    prove stresses.has(stress)
    stresses.implies(amount)
  }
}

// What holds of an equation's total holds of the amount that it stands for.
proof fn Balances.tell(
  self,
  frame: Frame,
  amount: Amount,
  equation: Equation,
  square: Int,
  force: Force?,
) {
  require @are_of(frame), @give(equation, square, force)
  require every values: Values { equation.total(values) == amount.under(frame, values) }
  claim tells(frame, amount, square, force)

  spec example = @example.values()
  prove is_balance(frame, example)
}
