// A square system of linear equations, solved by Gaussian elimination with partial pivoting.

// Each row holds its coefficients, its right side, and then how much rounding that side may hold,
// which is solved for too. One value serves a whole run, so that solving doesn't allocate.
pub type System { size: Size = 0, cells: List<F64> = [], nonzero_columns: List<Size> = [] }

pub fn System.new() -> System { System {} }

// Starts again with `size` equations that are all zero.
pub fn System.reset(edit self, size: Size) {
  @size = size
  @cells.clear()
  @cells.grow_by(size * (size + 2), 0.0)
}

fn System.place(self, row: Size, column: Size) -> Size { row * (@size + 2) + column }

// A loop over a slice of a row is much quicker than one that works out each cell's place.
fn System.row_end(self, row: Size) -> Size { @place(row + 1, 0) }

pub fn System.add(edit self, row: Size, column: Size, value: F64) {
  @cells[@place(row, column)] += value
}

pub fn System.add_right(edit self, row: Size, value: F64) { @add(row, @size, value) }

pub fn System.add_noise(edit self, row: Size, value: F64) { @add(row, @size + 1, value) }

pub fn System.clear_row(edit self, row: Size) {
  for edit cell in @cells[@place(row, 0)..@row_end(row)] { cell = 0.0 }
}

// Replaces an unknown's equation with one that says it's zero.
pub fn System.pin(edit self, unknown: Size) {
  @clear_row(unknown)
  for row in 0..@size { @cells[@place(row, unknown)] = 0.0 }
  @cells[@place(unknown, unknown)] = 1.0
}

// Returns false if there's no single finite solution. Otherwise `solution` gives it.
pub fn System.solve(edit self) -> Bool {
  for column in 0..@size {
    @raise_pivot(column)
    @eliminate_below(column)
  }

  for row in reverse 0..@size {
    var rest = @cells[@place(row, @size)], noise = @cells[@place(row, @size + 1)]
    for offset, coefficient in @cells[@place(row, row + 1)..@place(row, @size)] {
      if coefficient == 0.0 { continue }
      column = row + 1 + offset
      rest -= coefficient * @solution(column)
      noise -= coefficient * @noise(column)
    }

    // A pivot of zero shows up here too.
    value = rest / @cells[@place(row, row)]
    if not value.is_finite() { return false }
    @cells[@place(row, @size)] = value
    @cells[@place(row, @size + 1)] = noise / @cells[@place(row, row)]
  }

  true
}

pub fn System.solution(self, unknown: Size) -> F64 { @cells[@place(unknown, @size)] }

// How far the right sides' rounding would move an unknown.
pub fn System.noise(self, unknown: Size) -> F64 { @cells[@place(unknown, @size + 1)] }

fn System.raise_pivot(edit self, column: Size) {
  var best = column, largest = 0.0
  for row in column..@size {
    magnitude = @cells[@place(row, column)].abs()
    if magnitude > largest { (best, largest) = (row, magnitude) }
  }

  if best == column { return }
  distance = @place(best, 0) - @place(column, 0)
  for at in @place(column, column)..@row_end(column) { @cells.swap(at, at + distance) }
}

// A circuit's equations are mostly zeros, and skipping those saves nearly all of the work.
fn System.eliminate_below(edit self, pivot: Size) {
  @nonzero_columns.clear()
  for offset, cell in @cells[@place(pivot, pivot + 1)..@row_end(pivot)] {
    if cell != 0.0 { @nonzero_columns.push(pivot + 1 + offset) }
  }

  for row in pivot + 1..@size {
    leading = @cells[@place(row, pivot)]
    if leading == 0.0 { continue }
    factor = leading / @cells[@place(pivot, pivot)]
    for column in @nonzero_columns {
      @cells[@place(row, column)] -= factor * @cells[@place(pivot, column)]
    }
  }
}
