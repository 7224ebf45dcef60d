// Times both buffers on a million cells, or on the number that's given, against a bare List.
import scratch_buffer { Scratch, Unwatched, Watched }

const rounds = 10
const row_size = 4

// Each round makes four accesses for each cell in half of the buffer.
fn reverse_and_add<S: Scratch<Int>>(edit scratch: S) -> Int {
  half = scratch.size() / 2
  var input = scratch.carve("input", 0, half), total = 0
  output = scratch.carve("output", half, half)
  for round in 0..rounds {
    input = scratch.reset(input)
    for index in 0..half { scratch.set(input, index, index + round) }
    scratch.copy_all(input.strided(half - 1, -1, half), output)
    for index in 0..half { total += scratch.get(output, index) }
  }

  total
}

fn reverse_and_add_bare(edit cells: [Int]) -> Int {
  half = cells.size / 2
  var total = 0
  for round in 0..rounds {
    for index in 0..half { cells[index] = index + round }
    for index in 0..half { cells[half + index] = cells[half - 1 - index] }
    for index in 0..half { total += cells[half + index] }
  }

  total
}

// The rows are short, so that cutting a view for each is much of the work.
fn fill_and_add_rows<S: Scratch<Int>>(edit scratch: S) -> Int {
  grid = scratch.carve("grid", 0, scratch.size())
  var total = 0
  for round in 0..rounds {
    for number in 0..grid.size / row_size {
      row = grid.slice(number * row_size, row_size)
      scratch.fill(row, round)
      for index in 0..row_size { total += scratch.get(row, index) }
    }
  }

  total
}

// The costly case: half of the cells are copies of garbage, and the rest are writes that nobody
// reads.
fn waste(edit scratch: Watched<Int>) -> Int {
  half = scratch.size() / 2
  padding = scratch.carve("padding", 0, half)
  zeros = scratch.carve("zeros", half, half)
  for _ in 0..rounds {
    scratch.copy_all(padding.strided(half - 1, -1, half), padding)
    scratch.fill(zeros, 0)
  }

  "{scratch.report()}".size
}

fn timed<E>(name: Str, work: fn() -> Int fails E) fails E {
  start = Clock.monotonic()
  result = work()
  Console.print("{name}: {(Clock.monotonic() - start).ms()} ms, result {result}")
}

data BadSize {}

fn main() {
  size = Env.args().first().map(arg => arg.to_int() else fail BadSize {}) else 1_000_000
  if size < 2 { fail BadSize {} }

  timed("list", () => {
    var cells = List.filled(size, 0)
    reverse_and_add_bare(edit cells)
  })

  timed("unwatched", () => {
    var scratch = Unwatched<Int>.new(size, 0)
    reverse_and_add(edit scratch)
  })

  timed("unwatched rows", () => {
    var scratch = Unwatched<Int>.new(size, 0)
    fill_and_add_rows(edit scratch)
  })

  timed("watched", () => {
    var scratch = Watched<Int>.new(size)
    reverse_and_add(edit scratch)
  })

  timed("watched rows", () => {
    var scratch = Watched<Int>.new(size)
    fill_and_add_rows(edit scratch)
  })

  timed("wasteful", () => {
    var scratch = Watched<Int>.new(size)
    waste(edit scratch)
  })
}
