// Solves linear equations exactly. Where animals eat their own kind, or each other, a level depends
// on itself, so the levels have to be solved together and can't be added up from the bottom.
import big { Integer, Nat }

part proofs/equations

// The equation [c, a, b] says that c + ax + by = 0.
pub type Equation = List<Integer>

// The sum of the first `count` products of two lists.
pub spec fn dot(a: [Integer], b: [Integer], count: Int) -> Int {
  require count <= a.size, count <= b.size
  decreases count

  if count <= 0 {
    0
  } else {
    dot(a, b, count - 1) + a[count - 1].value() * b[count - 1].value()
  }
}

// A number for each unknown, which puts them in an order.
pub spec data Ranks { of: [Int] }

// Whether the equations are like diets: each unknown has a weight of its own that the others take
// from, and don't exceed. If they take all of it, one of them has to rank lower, so that no
// unknowns depend only on each other.
pub spec fn are_grounded(equations: [Equation], ranks: Ranks) -> Bool {
  opaque

  every own, equation in equations { is_grounded(equation, own, ranks) }
}

pub spec fn is_grounded(equation: [Integer], own: Int, ranks: Ranks) -> Bool {
  opaque

  unknowns = equation.size - 1
  0 <= own < unknowns <= ranks.of.size
    and (every other in 0..unknowns { other == own or equation[other + 1].value() <= 0 })
    and total(equation, unknowns) >= 0
    and (total(equation, unknowns) > 0 or any other in 0..unknowns {
      equation[other + 1].value() < 0 and ranks.of[other] < ranks.of[own]
    })
}

// The sum of the weights of the first `count` unknowns.
pub spec fn total(equation: [Integer], count: Int) -> Int {
  require count < equation.size
  decreases count

  if count <= 0 { 0 } else { total(equation, count - 1) + equation[count].value() }
}

// Returns a common denominator, followed by each unknown's numerator.
//
// The nth equation has to say how the nth unknown depends on the others, as a diet does. The result
// is none if some unknowns depend only on each other.
pub fn solve(equations: [Equation]) -> List<Integer>? {
  require every equation in equations { equation.size == equations.size + 1 }
  decreases equations.size
  claim if result is some(answer) { answer.size == equations.size + 1 and answer[0].value() > 0 }
  claim if result is some(answer) {
    every equation in equations { dot(equation, answer, answer.size) == 0 }
  }

  claim if any ranks: Ranks { are_grounded(equations, ranks) } { result is not none }

  last = equations.size
  pivot = equations.last() else return [Integer.from_int(1)]

  // Grounded equations always get past this test, and leave a smaller set that's grounded too.
  prove every ranks: Ranks {
    if are_grounded(equations, ranks) { pivot[last].value() > 0 }
  } by {
    pivot_is_positive(pivot, ranks)
  }

  if pivot[last].sign() <= 0 { return none }

  fewer = equations[..last - 1].map(equation => eliminate(equation, pivot))
  smaller = fewer.map(reduced => copy reduced.equation)
  prove every ranks: Ranks {
    if are_grounded(equations, ranks) { are_grounded(smaller, ranks) }
  } by {
    all_stay_grounded(equations, fewer, smaller, ranks)
  }

  known = try solve(smaller)
  answer = substitute(pivot, known)

  // The answer satisfies the pivot, and so it satisfies each equation that was mixed with that.
  proof dot_of_substituted(pivot, pivot, known, answer, last)
  prove every at in 0..last - 1 { dot(equations[at], answer, last + 1) == 0 } by {
    dot_of_eliminated(equations[at], pivot, fewer[at], known, last)
    dot_of_substituted(equations[at], pivot, known, answer, last)
  }

  answer
}

// Returns an equation with one unknown fewer, by cancelling its last against the pivot's.
fn eliminate(equation: [Integer], pivot: [Integer]) -> Reduced {
  require equation.size == pivot.size, pivot.size > 0
  proved require pivot[pivot.size - 1].value() > 0
  claim is_eliminated(equation, pivot, result)
  claim pivot.size == 1 or result.factor.value() > 0

  last = pivot.size - 1

  // Most groups don't eat most others, so this saves nearly all of the work.
  if equation[last].is_zero() {
    return Reduced { equation: equation[..last], factor: pivot[last] }
  }

  reduce(
    List.filled_by(last, at => equation[at].mul(pivot[last]).sub(pivot[at].mul(equation[last])))
  )
}

// An equation, and the factor that has been divided out of it.
type Reduced { equation: Equation, factor: Integer }

// Without this, the numbers would double in length for each unknown.
fn reduce(equation: [Integer]) -> Reduced {
  claim result.equation.size == equation.size
  claim equation.is_empty() or result.factor.value() > 0
  claim every at, number in equation {
    number.value() == result.factor.value() * result.equation[at].value()
  }

  var common = Nat.zero()
  for number in equation { common = number.magnitude.gcd(common) }

  factor = common.to_integer()
  var quotients = List<Integer>()
  for number in equation {
    quotient = divide_evenly(number, factor)
      else return Reduced { equation, factor: Integer.from_int(1) }
    quotients.push(quotient)
  }

  Reduced { equation: quotients, factor }
}

fn divide_evenly(number: Integer, factor: Integer) -> Integer? {
  claim if result is some(quotient) { number.value() == factor.value() * quotient.value() }
  claim result is none or factor.value() != 0

  division = try number.div_rem_truncated(factor)
  if division.remainder.is_zero() { division.quotient } else { none }
}

// Adds the pivot's last unknown to those that are known, over a new common denominator.
fn substitute(pivot: [Integer], known: [Integer]) -> List<Integer> {
  require pivot.size == known.size + 1
  claim is_substituted(pivot, known, result)

  var sum = Integer.from_int(0)
  for at, number in known {
    invariant sum.value() == dot(pivot, known, at)

    sum = sum.add(pivot[at].mul(number))
  }

  var answer = known.map(number => number.mul(pivot[known.size]))
  answer.push(sum.neg())
  answer
}

spec fn is_eliminated(equation: [Integer], pivot: [Integer], reduced: Reduced) -> Bool {
  last = reduced.equation.size
  equation.size == last + 1 and pivot.size == last + 1 and every at in 0..last {
    reduced.factor.value() * reduced.equation[at].value()
      == equation[at].value() * pivot[last].value() - pivot[at].value() * equation[last].value()
  }
}

spec fn is_substituted(pivot: [Integer], known: [Integer], answer: [Integer]) -> Bool {
  last = known.size
  pivot.size == last + 1
    and answer.size == last + 1
    and answer[last].value() == -dot(pivot, known, last)
    and every at in 0..last {
      answer[at].value() == known[at].value() * pivot[last].value()
    }
}

proof fn dot_of_substituted(
  equation: [Integer],
  pivot: [Integer],
  known: [Integer],
  answer: [Integer],
  count: Int,
) {
  require is_substituted(pivot, known, answer),
    equation.size == pivot.size,
    0 <= count <= known.size
  decreases count
  claim dot(equation, answer, count) == pivot[known.size].value() * dot(equation, known, count)

  if count > 0 {
    dot_of_substituted(equation, pivot, known, answer, count - 1)
  }
}

proof fn dot_of_eliminated(
  equation: [Integer],
  pivot: [Integer],
  reduced: Reduced,
  known: [Integer],
  count: Int,
) {
  require is_eliminated(equation, pivot, reduced),
    known.size == reduced.equation.size,
    0 <= count <= known.size
  decreases count
  claim reduced.factor.value() * dot(reduced.equation, known, count)
    == pivot[known.size].value() * dot(equation, known, count)
      - equation[known.size].value() * dot(pivot, known, count)

  if count > 0 {
    dot_of_eliminated(equation, pivot, reduced, known, count - 1)
  }
}
