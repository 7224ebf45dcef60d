// Copies cells within an unwatched buffer, each of which holds its index, and prints the first and
// the last. The arguments are the number of cells, and "up", "down", "odd" or "none". With a third,
// a loop on a bare List does the same. The time goes to standard error.
import scratch_buffer { Scratch, Unwatched }

// The copy is of `count` cells that are `stride` apart.
data Shift { from: Int, to: Int, stride: Int, count: Int }

fn by_copy_all(size: Size, shift: Shift) {
  var scratch = Unwatched<Int>.new(size, 0)
  row = scratch.carve("row", 0, size)
  for index in 0..size { scratch.set(row, index, index) }
  from = row.strided(shift.from, shift.stride, shift.count)
  to = row.strided(shift.to, shift.stride, shift.count)

  start = Clock.monotonic()
  scratch.copy_all(from, to)
  show(start, scratch.cells)
}

fn by_loop(size: Size, shift: Shift) {
  var cells = List.filled_by(size, index => Int(index))
  Shift { from, to, stride, count } = shift

  start = Clock.monotonic()
  if to > from {
    for index in reverse 0..count { cells[to + stride * index] = cells[from + stride * index] }
  } else {
    for index in 0..count { cells[to + stride * index] = cells[from + stride * index] }
  }

  show(start, cells)
}

fn show(start: MonotonicTime, cells: [Int]) {
  Log.line("{(Clock.monotonic() - start).ms()} ms")
  Console.print("{cells[0]} {cells[cells.size - 1]}")
}

data BadArguments {}

fn main() {
  arguments = Env.args()
  [cell_count, kind, ..] = arguments else fail BadArguments {}
  size = cell_count.to_int() else fail BadArguments {}
  if size < 2 { fail BadArguments {} }
  shift = match kind {
    "up" => Shift { from: 0, to: 1, stride: 1, count: size - 1 }
    "down" => Shift { from: 1, to: 0, stride: 1, count: size - 1 }
    "odd" => Shift { from: 0, to: 1, stride: 2, count: size / 2 }
    "none" => Shift { from: 0, to: 0, stride: 1, count: 0 }
    else => fail BadArguments {}
  }

  if arguments.size > 2 { by_loop(size, shift) } else { by_copy_all(size, shift) }
}
