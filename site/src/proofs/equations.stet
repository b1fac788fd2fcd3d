// Why `solve` never gives up on grounded equations: their pivot is positive, and cancelling an
// unknown leaves them grounded, by the same ranks.
part of equations

proof fn pivot_is_positive(pivot: [Integer], ranks: Ranks) {
  require is_grounded(pivot, pivot.size - 2, ranks)
  claim pivot.size >= 2 and pivot[pivot.size - 1].value() > 0
}

proof fn total_of_eliminated(equation: [Integer], pivot: [Integer], reduced: Reduced, count: Int) {
  require is_eliminated(equation, pivot, reduced), 0 <= count < reduced.equation.size
  decreases count
  claim reduced.factor.value() * total(reduced.equation, count)
    == total(equation, count) * pivot[pivot.size - 1].value()
      - total(pivot, count) * equation[pivot.size - 1].value()

  if count > 0 { total_of_eliminated(equation, pivot, reduced, count - 1) }
}

// The sign of a number that comes of mixing `a` with `b`, as `eliminate` does.
proof fn sign_of_mix(mixed: Int, factor: Int, a: Int, b: Int, pivot: Int, link: Int) {
  require factor * mixed == a * pivot - b * link, factor > 0, pivot > 0, link <= 0
  claim if a <= 0 and b <= 0 {
    mixed <= 0 and (mixed < 0) == (a < 0 or (b < 0 and link < 0))
  }

  claim if a >= 0 and b >= 0 {
    mixed >= 0 and (mixed > 0) == (a > 0 or (b > 0 and link < 0))
  }
}

// An unknown that rested on the pivot's now rests on whatever that one did.
proof fn stays_grounded(
  equation: [Integer],
  own: Int,
  pivot: [Integer],
  reduced: Reduced,
  ranks: Ranks,
) {
  require is_eliminated(equation, pivot, reduced), reduced.factor.value() > 0, own < pivot.size - 2
  require is_grounded(equation, own, ranks), is_grounded(pivot, pivot.size - 2, ranks)
  claim is_grounded(reduced.equation, own, ranks)

  left = pivot.size - 2
  (factor, weight, link) =
    (reduced.factor.value(), pivot[left + 1].value(), equation[left + 1].value())
  pivot_is_positive(pivot, ranks)
  total_of_eliminated(equation, pivot, reduced, left)
  prove total(equation, left + 1) == total(equation, left) + link
  prove total(pivot, left + 1) == total(pivot, left) + weight

  prove every other in 0..left {
    if other != own {
      reduced.equation[other + 1].value() <= 0
        and (reduced.equation[other + 1].value() < 0)
          == (equation[other + 1].value() < 0 or (pivot[other + 1].value() < 0 and link < 0))
    }
  } by {
    sign_of_mix(
      reduced.equation[other + 1].value(),
      factor,
      equation[other + 1].value(),
      pivot[other + 1].value(),
      weight,
      link,
    )
  }
}

proof fn all_stay_grounded(
  equations: [Equation],
  fewer: [Reduced],
  smaller: [Equation],
  ranks: Ranks,
) {
  require are_grounded(equations, ranks),
    equations.size == fewer.size + 1,
    smaller.size == fewer.size
  require equations[fewer.size].size == equations.size + 1
  require every at, reduced in fewer {
    is_eliminated(equations[at], equations[fewer.size], reduced)
      and reduced.factor.value() > 0
      and smaller[at] == reduced.equation
  }

  claim are_grounded(smaller, ranks)

  prove every own in 0..fewer.size { is_grounded(smaller[own], own, ranks) } by {
    stays_grounded(equations[own], own, equations[fewer.size], fewer[own], ranks)
  }
}
