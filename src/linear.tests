import random

fn system_of(rows: [List<F64>]) -> System {
  var equations = System()
  equations.reset(rows.size)
  for row, values in rows {
    for column, value in values { equations.add(row, column, value) }
  }

  equations
}

test "a zero on the diagonal needs a pivot" {
  var equations = system_of([[0.0, 2.0, 6.0], [4.0, 1.0, 11.0]])
  expect equations.solve()
  expect (equations.solution(0), equations.solution(1)) == (2.0, 3.0)
}

test "dependent equations have no solution until one unknown is pinned" {
  rows: List<List<F64>> = [[1.0, -1.0, -2.0], [-1.0, 1.0, 2.0]]
  var free = system_of(rows), pinned = system_of(rows)
  pinned.pin(0)
  expect not free.solve()
  expect pinned.solve()
  expect (pinned.solution(0), pinned.solution(1)) == (0.0, 2.0)
}

test "a shuffled sparse system gives back the answer that it was built from" (seed: u32) {
  var rng = random.new(seed)
  size = 1 + rng.below(12)
  answer = List.filled_by(size, _ => rng.float())
  var rows = List.filled_by(size, row => {
    var values = List.filled_by(size, _ => if rng.below(3) == 0 { rng.float() } else { 0.0 })
    values[row] = 13.0
    values + [List.filled_by(size, at => values[at] * answer[at]).sum()]
  })

  rng.shuffle(edit rows)
  var equations = system_of(rows)
  expect equations.solve()
  for at, value in answer { expect equations.solution(at).is_near(value, 1e-12) }
}
