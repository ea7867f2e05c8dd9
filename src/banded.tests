import random

type Unknowns = Int where 1 <= it <= 40
type Reach = Int where 0 <= it <= 45

test "the solver finds the unknowns that a right-hand side was made from" (
  size: Unknowns,
  reach: Reach,
  seed: u8,
) {
  var rng = random.new(seed), matrix = Matrix.zero(size, reach)
  unknowns = List.filled_by(size, _ => rng.normal())
  var values = copy unknowns
  for index in 0..size {
    matrix.add_square([Term { index, weight: 1.0 }], 1.0)
    count = min(reach + 1, size - index)
    terms = List.filled_by(count, i => Term { index: index + i, weight: rng.normal() })
    matrix.add_square(terms, 2.0)
    sum = terms.sum(term => term.weight * unknowns[term.index])
    for term in terms { values[term.index] += 2.0 * term.weight * sum }
  }

  Solver.new(matrix).solve(edit values)
  for i, value in values { expect value.is_near(unknowns[i], 1e-9) }
}
