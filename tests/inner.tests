import scratch_buffer { Fault, Scratch, Unwatched, View, Watched }

// A new buffer of eight cells, and its view of them all.
fn with_work(name: Str = "") -> (Watched<Int>, View) {
  var scratch = Watched<Int>.new(8, name: name)
  work = scratch.carve("work", 0, 8)
  (scratch, work)
}

fn first_lines(scratch: Watched<Int>) -> Text {
  scratch.faults.map(fault => Text("{fault}".cut('\n').0)).join("\n")
}

fn has_line(fault: Fault, line: Str) -> Bool { "{fault}".lines().has("  {line}") }

test "a lent cell is only reached through the inner region, and the rest only through the outer" {
  var (scratch, work) = with_work()
  scratch.set(work, 0, 1)
  left = scratch.carve_inner(work, "left", 2, 3)
  scratch.set(left, 0, 5)

  expect scratch.set(work, 2, 6) fails Fault { problem: :neighbor, .. }
  expect scratch.get(work, 2) fails Fault { problem: :neighbor, .. }
  expect scratch.get(left, 3) fails Fault { problem: :neighbor, .. }
  expect "{scratch.faults[0]}" == """
    call 5 in step "start": set at index 2 of a view of size 8 strays into another region
      region: work (generation 1, 8 cells from 0), since call 1 in step "start"
      cell 2 belongs to work/left (generation 1, 3 cells from 2)
      its last write: set work/left[0] (cell 2, generation 1), call 4 in step "start"
    """
  expect scratch.get(left, 0) == 5 and scratch.get(work, 0) == 1

  expect scratch.fill(work, 7) fails Fault { problem: :neighbor, call: :access(:set, _, 2), .. }
  expect scratch.get_all(work.slice(0, 2)) == [7, 7]
}

test "an inner carve needs cells in a row that are in the view, and aren't lent" {
  var (scratch, work) = with_work()
  _ = scratch.carve_inner(work, "left", 2, 3)
  expect scratch.carve_inner(work, "right", 4, 2) fails _
  expect scratch.carve_inner(work.slice(5, 3), "right", 2, 2) fails _
  expect scratch.carve_inner(work.strided(7, -1, 8), "right", 0, 9) fails _

  expect first_lines(scratch) == """
    call 3 in step "start": carve of right (2 cells from index 4) in a view of size 8 strays into another region
    call 4 in step "start": carve of right (2 cells from index 2) in a view of size 3 strays out of the view
    call 5 in step "start": carve of right (9 cells from index 0) in a view of size 8 needs a view with a stride of 1
    """
  expect has_line(scratch.faults[0], "cell 4 belongs to work/left (generation 1, 3 cells from 2)")

  right = scratch.carve_inner(work.slice(4, 4), "right", 1, 3)
  expect List.filled_by(right.size, index => right.cell(index) else -1) == [5, 6, 7]
  expect right.generation() == 1
  expect scratch.carve_inner(work, "right", 8, 0).size == 0
}

test "an inner carve of huge or negative numbers is refused, and doesn't overflow" {
  var (scratch, work) = with_work()
  odd = each(-1, 9, Int.max_value(), Int.min_value())
  for (first, size) in [(odd, 0), (odd, 1), (0, odd), (1, odd), (odd, odd)] {
    expect scratch.carve_inner(work, "bad", first, size) fails Fault { problem: :outside_view, .. }
  }
}

test "an inner carve refuses an old or foreign view first, in the words of any other call" {
  var (scratch, work) = with_work("back")
  fresh = scratch.reset(work)
  expect scratch.carve_inner(work.strided(0, 2, 4), "left", 9, 1) fails _
  expect scratch.carve_inner(with_work("front").1, "left", 9, 1) fails _
  scratch.release(fresh)
  expect scratch.carve_inner(fresh, "left", 9, 1) fails _

  expect scratch.faults.map(fault => "{fault}").join("\n") == """
    call 3 in step "start": carve of left (1 cell from index 9) in a view of size 4 goes through a view from before a reset
      region: back/work (generation 2, 8 cells from 0), since call 2 in step "start"
      the view is from generation 1
    call 4 in step "start": carve of left (1 cell from index 9) in a view of size 8 goes through a view from another buffer
      the view is from buffer front
    call 6 in step "start": carve of left (1 cell from index 9) in a view of size 8 goes through a view whose region was released by call 5 in step "start"
      region: back/work (generation 2, 8 cells from 0), since call 2 in step "start"
    """
}

// Returns where an empty region starts, if it's carved in an empty view of cells 2 to 5.
fn start_of_empty<S: Scratch<Int>>(edit scratch: S, first: Int) -> Int? {
  middle = scratch.carve("middle", 2, 4)
  scratch.carve_inner(middle.strided(first, 1, 0), "empty", 0, 0).cell(0)
}

test "on both buffers, an empty view takes an empty inner carve wherever it starts" {
  (first, start) = each((1, 3), (4, 6), (5, 6), (-3, 2), (Int.max_value(), 6), (Int.min_value(), 2))
  var watched = Watched<Int>.new(8), plain = Unwatched<Int>.new(8, 0)
  expect start_of_empty(edit watched, first) == start
  expect start_of_empty(edit plain, first) == start
}
