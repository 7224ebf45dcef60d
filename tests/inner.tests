import scratch_buffer { Fault, Scratch, Unwatched, Watched }
import ./helpers { first_lines, nest, with_region }

fn unread_lines(scratch: Watched<Int>) -> Text {
  "{scratch.report()}".lines().filter(line => line.starts_with("step ")).join("\n")
}

fn has_line(fault: Fault, line: Str) -> Bool { "{fault}".lines().has("  {line}") }

test "a lent cell is only reached through the inner region, and the rest only through the outer" {
  var (scratch, work) = with_region("work", 8)
  scratch.set(work, 0, 1)
  left = scratch.carve_inner(work, "left", 2, 3)
  scratch.set(left, 0, 5)

  expect scratch.set(work, 2, 6) fails Fault { problem: :neighbor, .. }
  expect scratch.get(work, 2) fails Fault { problem: :neighbor, .. }
  expect scratch.get(left, 3) fails Fault { problem: :neighbor, .. }
  expect "{scratch.faults[0]}" == """
    call 5 in step "start": set at index 2 of a view of size 8 strays into another region
      region: work (generation 1, 8 cells from 0), since call 1 in step "start"
      cell 2 belongs to work/left (generation 1, 3 cells from 2)
      its last write: set work/left[0] (cell 2, generation 1), call 4 in step "start"
    """
  expect scratch.get(left, 0) == 5 and scratch.get(work, 0) == 1

  expect scratch.fill(work, 7) fails Fault { problem: :neighbor, call: :access(:set, _, 2), .. }
  expect scratch.get_all(work.slice(0, 2)) == [7, 7]
}

test "an inner carve needs cells in a row that are in the view, and aren't lent" {
  var (scratch, work) = with_region("work", 8)
  _ = scratch.carve_inner(work, "left", 2, 3)
  expect scratch.carve_inner(work, "right", 4, 2) fails _
  expect scratch.carve_inner(work.slice(5, 3), "right", 2, 2) fails _
  expect scratch.carve_inner(work.strided(7, -1, 8), "right", 0, 9) fails _

  expect first_lines(scratch) == """
    call 3 in step "start": carve of right (2 cells from index 4) in a view of size 8 strays into another region
    call 4 in step "start": carve of right (2 cells from index 2) in a view of size 3 strays out of the view
    call 5 in step "start": carve of right (9 cells from index 0) in a view of size 8 needs a view with a stride of 1
    """
  expect has_line(scratch.faults[0], "cell 4 belongs to work/left (generation 1, 3 cells from 2)")

  right = scratch.carve_inner(work.slice(4, 4), "right", 1, 3)
  expect List.filled_by(right.size, index => right.cell(index) else -1) == [5, 6, 7]
  expect right.generation() == 1
  expect scratch.carve_inner(work, "right", 8, 0).size == 0
}

test "an inner carve of huge or negative numbers is refused, and doesn't overflow" {
  var (scratch, work) = with_region("work", 8)
  odd = each(-1, 9, Int.max_value(), Int.min_value())
  for (first, size) in [(odd, 0), (odd, 1), (0, odd), (1, odd), (odd, odd)] {
    expect scratch.carve_inner(work, "bad", first, size) fails Fault { problem: :outside_view, .. }
  }
}

test "an inner carve refuses an old or foreign view first, in the words of any other call" {
  var (scratch, work) = with_region("work", 8, "back")
  fresh = scratch.reset(work)
  expect scratch.carve_inner(work.strided(0, 2, 4), "left", 9, 1) fails _
  expect scratch.carve_inner(with_region("work", 8, "front").1, "left", 9, 1) fails _
  scratch.release(fresh)
  expect scratch.carve_inner(fresh, "left", 9, 1) fails _

  expect scratch.faults.map(fault => "{fault}").join("\n") == """
    call 3 in step "start": carve of left (1 cell from index 9) in a view of size 4 goes through a view from before a reset
      region: back/work (generation 2, 8 cells from 0), since call 2 in step "start"
      the view is from generation 1
    call 4 in step "start": carve of left (1 cell from index 9) in a view of size 8 goes through a view from another buffer
      the view is from buffer front
    call 6 in step "start": carve of left (1 cell from index 9) in a view of size 8 goes through a view whose region was released by call 5 in step "start"
      region: back/work (generation 2, 8 cells from 0), since call 2 in step "start"
    """
}

// Returns where an empty region starts, if it's carved in an empty view of cells 2 to 5.
fn start_of_empty<S: Scratch<Int>>(edit scratch: S, first: Int) -> Int? {
  middle = scratch.carve("middle", 2, 4)
  scratch.carve_inner(middle.strided(first, 1, 0), "empty", 0, 0).cell(0)
}

test "on both buffers, an empty view takes an empty inner carve wherever it starts" {
  (first, start) = each((1, 3), (4, 6), (5, 6), (-3, 2), (Int.max_value(), 6), (Int.min_value(), 2))
  var watched = Watched<Int>.new(8), plain = Unwatched<Int>.new(8, 0)
  expect start_of_empty(edit watched, first) == start
  expect start_of_empty(edit plain, first) == start
}

test "an Unwatched's inner carve treats any stride as 1" {
  var plain = Unwatched<Int>.new(8, 0)
  odd = plain.carve("row", 0, 8).strided(1, 2, 4)
  inner = plain.carve_inner(odd, "inner", 1, 2)
  expect inner.size == 2 and inner.cell(0) == 2 and inner.cell(1) == 3
}

test "no value passes into an inner region, or out of it" {
  var (scratch, work) = with_region("work", 8)
  scratch.set(work, 2, 1)
  scratch.set(work, 3, 2)
  left = scratch.carve_inner(work, "left", 2, 3)
  expect scratch.get(left, 0) fails Fault { problem: :stale_value(_), .. }
  expect has_line(
    scratch.faults[0],
    `left over from: set work[2] (cell 2, generation 1), call 2 in step "start"`,
  )

  scratch.set(left, 2, 5)
  scratch.release(left)
  expect scratch.get(work, 3) fails Fault { problem: :stale_value(_), .. }
  expect scratch.get(work, 4) fails Fault { problem: :stale_value(_), .. }
  scratch.set(work, 4, 6)
  expect scratch.get(work, 4) == 6

  expect scratch.faults.size == 3
  expect unread_lines(scratch) == """
    step "start": 2 writes to work[2, 3] (region at cell 0), discarded by an inner carve
    step "start": 1 write to work/left[2] (region at cell 2), discarded by a reset or a release
    """
}

test "a value that was loaded or copied elsewhere outlasts a loan" {
  var (scratch, work) = with_region("work", 8)
  scratch.set(work, 2, 1)
  held = scratch.load(work, 2)
  left = scratch.carve_inner(work, "left", 2, 3)
  scratch.store(left, 1, held)
  scratch.copy_all(left.slice(1, 1), work)
  scratch.release(left)
  expect scratch.use(held) == 1 and scratch.get(work, 0) == 1
}

test "an unread write is listed with the first thing that made it stale" {
  var (scratch, first) = with_region("work", 8)
  scratch.set(first, 0, 1)
  second = scratch.reset(first)
  scratch.set(second, 1, 2)
  left = scratch.carve_inner(second, "left", 0, 3)
  scratch.set(left, 2, 3)
  scratch.release(scratch.reset(left))
  expect scratch.get(second, 2) fails Fault { problem: :stale_value(_), .. }

  scratch.release(scratch.carve_inner(second, "right", 0, 3))
  third = scratch.reset(second)
  if each(false, true) { scratch.fill(third, 4) }
  expect scratch.report().unread[..3].map(unread => unread.fate) == [:discarded, :lent, :discarded]
}

test "resetting an inner region releases those inside it, and leaves the rest as they are" {
  var (scratch, work) = with_region("work", 8)
  left = scratch.carve_inner(work, "left", 0, 4)
  right = scratch.carve_inner(work, "right", 4, 3)
  deep = scratch.carve_inner(left, "deep", 1, 2)
  scratch.set(work, 7, 1)
  scratch.set(right, 0, 2)
  scratch.set(deep, 0, 3)
  fresh = scratch.reset(left)

  expect scratch.get(deep, 0) fails _
  expect first_lines(scratch)
    .ends_with(`goes through a view whose region was released by call 8 in step "start"`)
  expect has_line(scratch.faults[0], "cell 1 belongs to work/left (generation 2, 4 cells from 0)")
  expect scratch.get(work, 7) == 1 and scratch.get(right, 0) == 2
  scratch.set(fresh, 1, 4)
  expect scratch.get(fresh, 1) == 4
  expect unread_lines(scratch)
    == `step "start": 1 write to work/left/deep[0] (region at cell 1), discarded by a reset or a release`
}

// For each fault, the number of the call that released its view's region.
fn releases(scratch: Watched<Int>) -> List<Int> {
  scratch.faults.map(fault => if fault.problem is :released(stamp) { stamp.number } else { 0 })
}

test "the views of regions that were inside never work again, even after the same carves" {
  var (scratch, work) = with_region("work", 8)
  old_left = scratch.carve_inner(work, "left", 0, 4)
  old_deep = scratch.carve_inner(old_left, "deep", 1, 2)
  fresh = scratch.reset(work)
  deep = scratch.carve_inner(scratch.carve_inner(fresh, "left", 0, 4), "deep", 1, 2)

  expect scratch.set(old_deep, 0, 1) fails _
  expect scratch.release(old_left) fails _
  expect scratch.carve_inner(old_left, "deep", 1, 2) fails _
  scratch.set(deep, 0, 1)
  scratch.release(fresh)
  expect scratch.get(deep, 0) fails _
  expect scratch.get(old_deep, 0) fails _
  expect releases(scratch) == [4, 4, 4, 11, 4]
  expect scratch.carve("all", 0, 8).size == 8
}

test "an empty inner region ends with the one that it was carved from, and not with a neighbor" {
  var (scratch, work) = with_region("work", 8)
  left = scratch.carve_inner(work, "left", 2, 3)
  empty = scratch.carve_inner(work, "empty", 3, 0)
  scratch.release(left)
  inside = scratch.carve_inner(empty, "inside", 0, 0)
  if each(false, true) { scratch.release(work) } else { _ = scratch.reset(work) }

  expect scratch.reset(empty) fails _
  expect scratch.reset(inside) fails _
  expect releases(scratch) == [6, 6]
}

test "an origin names an inner region by its path, and its data has each name" {
  var (scratch, work) = with_region("work", 8, "front")
  left = scratch.carve_inner(work, "left", 2, 4)
  deep = scratch.carve_inner(left, "deep", 1, 2)
  scratch.store(work, 0, scratch.load(deep, 1))
  scratch.release(left)

  expect scratch.get(work, 0) fails _
  expect has_line(
    scratch.faults[0],
    `origin: load front/work/left/deep[1] (cell 4, generation 1), call 4 in step "start"`,
  )
  expect scratch.faults[0].problem is :unwritten(origin)
    and origin.first_read.region.name == "deep"
    and origin.first_read.region.outer_names() == ["work", "left"]
    and origin.first_read.region.buffer_name == "front"
}

test "regions nest to any depth" {
  depth = each(1_000, 200_000)
  var (scratch, work) = with_region("work", 8)
  names = List.filled(depth, Text("inner"))
  first = nest(edit scratch, work, names[..1])
  middle = nest(edit scratch, first, names[1..500])
  innermost = nest(edit scratch, middle, names[500..])

  scratch.set(innermost, 7, 9)
  expect scratch.get(innermost, 7) == 9
  expect scratch.get(work, 7) fails Fault { problem: :neighbor, .. }
  expect scratch.get(middle, 7) fails Fault { problem: :neighbor, .. }
  path = "work/({depth - 8} more){"/inner".repeat(8)}"
  expect has_line(scratch.faults[0], "cell 7 belongs to {path} (generation 1, 8 cells from 0)")
  expect scratch.faults[0].cell?.owner?.outer_names().join("/")
    == "work{"/inner".repeat(depth - 1)}"

  scratch.release(first)
  expect scratch.get(innermost, 7) fails _
  expect releases(scratch).last() == depth + 6
  expect scratch.get(work, 7) fails Fault { problem: :stale_value(_), .. }
}

// These would run past the time limit if a call took longer for each region or cell.

test "an access takes no longer at a great depth, even if it's refused" {
  var (scratch, work) = with_region("work", 8)
  view = nest(edit scratch, work, List.filled(100_000, Text("inner")))
  for round in 0..100_000 {
    scratch.set(view, 7, round)
    expect scratch.get(view, 7) == round
    _ = scratch.get(view, 0) catch _ { 0 }
  }

  expect scratch.faults.size == 100_000
}

test "a reset visits neither the cells that aren't lent, nor the regions that are gone" {
  var scratch = Watched<Int>.new(500_000), work = scratch.carve("work", 0, 500_000)
  cells = List.filled_by(100_000, index => scratch.carve_inner(work, "cell", index, 1))
  for cell in cells[..50_000] { scratch.release(cell) }
  for round in 0..200_000 {
    work = scratch.reset(work)
    if round % 2 == 0 { _ = scratch.carve_inner(work, "cell", round, 1) }
  }

  expect scratch.faults.is_empty() and work.generation() == 200_001
}
