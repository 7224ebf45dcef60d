import scratch_buffer { Fault, Scratch, Unwatched, View, Watched }
import ./helpers { nest, with_region }

// The name of each cell's owner, or a dash.
fn owners(scratch: Watched<Int>) -> Text {
  List.filled_by(scratch.size(), cell => scratch.inspect(cell)?.owner?.name else "-").join(" ")
}

const clean_report = "0 faults\n0 writes were never read"

test "a rewind frees what was carved since the mark, and gives back what was lent" {
  var (scratch, work) = with_region("work", 4)
  scratch.set(work, 0, 1)
  mark = scratch.mark()
  _ = scratch.carve("a", 4, 2)
  _ = scratch.carve_inner(work, "left", 2, 2)
  scratch.rewind(mark)

  expect scratch.get(work, 0) == 1
  scratch.set(work, 2, 6)
  expect scratch.get(work, 2) == 6
  expect scratch.carve("b", 4, 4).size == 4
  expect "{scratch.report()}" == clean_report
}

test "a rewind is one call, and leaves values stale and writes unread as a release does" {
  var (scratch, _) = with_region("work", 4)
  mark = scratch.mark()
  scratch.set(scratch.carve("a", 4, 4), 1, 5)
  scratch.rewind(mark)

  expect scratch.get(scratch.carve("b", 4, 4), 1) fails Fault { problem: :stale_value(_), .. }
  expect "{scratch.report()}" == """
    1 fault
    call 6 in step "start": get at index 1 of a view of size 4 needs a value that was stale
      region: b (generation 1, 4 cells from 4), since call 5 in step "start"
      cell 5 belongs to b (generation 1, 4 cells from 4)
      its last write: set a[1] (cell 5, generation 1), call 3 in step "start"
      origin: get b[1] (cell 5, generation 1), call 6 in step "start"
      left over from: set a[1] (cell 5, generation 1), call 3 in step "start"
    1 write was never read
    step "start": 1 write to a[1] (region at cell 4), discarded by a reset or a release
    """
}

test "a mark is good for any number of rewinds, in any order with other marks" {
  var (scratch, _) = with_region("work", 4)
  first = scratch.mark()
  _ = scratch.carve("a", 4, 1)
  second = scratch.mark()
  _ = scratch.carve("b", 5, 1)
  expect owners(scratch) == "work work work work a b - -"

  scratch.rewind(second)
  expect owners(scratch) == "work work work work a - - -"
  scratch.rewind(first)
  expect owners(scratch) == "work work work work - - - -"
  _ = scratch.carve("c", 6, 2)
  expect owners(scratch) == "work work work work - - c c"
  for _ in 0..2 {
    scratch.rewind(second)
    expect owners(scratch) == "work work work work - - - -"
  }

  expect scratch.faults.is_empty()
}

data GaveUp {}

fn careless_helper<S: Scratch<Int>>(edit scratch: S, work: View) {
  left = scratch.carve_inner(work, "left", 0, 2)
  _ = scratch.carve_inner(left, "deep", 0, 1)
  _ = scratch.carve("extra", 4, 4)
  fail GaveUp {}
}

// Returns how often the helper got past its carves, and the value that its caller had kept.
fn try_twice<S: Scratch<Int>>(edit scratch: S) -> (Int, Int) {
  work = scratch.carve("work", 0, 4)
  scratch.set(work, 3, 9)
  mark = scratch.mark()
  var tries = 0
  careless_helper(edit scratch, work) catch GaveUp {} { tries += 1 }
  scratch.rewind(mark)
  careless_helper(edit scratch, work) catch GaveUp {} { tries += 1 }
  (tries, scratch.get(work, 3))
}

test "on both buffers, a caller can clean up after a helper that failed" {
  var watched = Watched<Int>.new(8), plain = Unwatched<Int>.new(8, 0)
  expect try_twice(edit watched) == (2, 9)
  expect try_twice(edit plain) == (2, 9)
  watched.check()
}

test "a mark from a buffer with a different name is refused, and changes nothing" {
  (theirs, ours) = each(("front", "back"), ("", "back"), ("front", ""))
  var (back, _) = with_region("work", 4, ours)
  mark = with_region("work", 4, theirs).0.mark()
  a = back.carve("a", 4, 2)

  expect back.rewind(mark) fails Fault { problem: :foreign_mark, call: :rewind(_), .. }
  expect "{back.faults[0]}" == `call 3 in step "start": rewind was given a mark from another buffer`
  back.set(a, 0, 7)
  expect back.get(a, 0) == 7
}

test "buffers with the same name, or with none, take each other's marks" {
  name = each("", "front")
  var (scratch, _) = with_region("work", 4, name), (namesake, _) = with_region("work", 4, name)
  early = namesake.mark()
  for _ in 0..5 { _ = namesake.carve("empty", 0, 0) }
  _ = scratch.carve("a", 4, 2)

  scratch.rewind(namesake.mark())
  expect owners(scratch) == "work work work work a a - -"
  scratch.rewind(early)
  expect owners(scratch) == "work work work work - - - -"
}

test "an Unwatched takes any mark, and its own are those of any buffer with no name" {
  var plain = Unwatched<Int>.new(8, 0)
  var (front, _) = with_region("work", 4, "front"), (unnamed, _) = with_region("work", 4)
  early = plain.mark()
  _ = plain.carve("work", 0, 4)
  _ = unnamed.carve("a", 4, 2)
  plain.rewind(front.mark())
  expect front.rewind(plain.mark()) fails Fault { problem: :foreign_mark, .. }
  unnamed.rewind(plain.mark())
  expect owners(unnamed) == "work work work work - - - -"
  unnamed.rewind(early)
  expect owners(unnamed) == "- - - - - - - -"
}

test "a rewind undoes no reset or release of an older region, and ends no older loan" {
  var (scratch, work) = with_region("work", 4)
  gone = scratch.carve("gone", 4, 2)
  other = scratch.carve("other", 6, 2)
  left = scratch.carve_inner(other, "left", 0, 1)
  mark = scratch.mark()
  fresh = scratch.reset(work)
  scratch.set(fresh, 0, 1)
  scratch.set(left, 0, 2)
  scratch.release(gone)
  scratch.rewind(mark)

  expect scratch.get(fresh, 0) == 1 and scratch.get(left, 0) == 2
  expect scratch.get(work, 0) fails Fault { problem: :stale_view, .. }
  expect scratch.get(gone, 0) fails Fault { problem: :released(_), .. }
  expect owners(scratch) == "work work work work - - left other"
}

test "a view of a forgotten region never works again, even after the same carve" {
  var (scratch, work) = with_region("work", 4, "front")
  mark = scratch.mark()
  is_inner = each(false, true)
  old_view = if is_inner { scratch.carve_inner(work, "a", 0, 2) } else { scratch.carve("a", 4, 2) }
  if each(false, true) { scratch.release(old_view) }
  scratch.rewind(mark)
  expect scratch.get(old_view, 0) fails Fault { problem: :forgotten, region: none, .. }

  view = if is_inner { scratch.carve_inner(work, "a", 0, 2) } else { scratch.carve("a", 4, 2) }
  scratch.set(view, 0, 1)
  held = scratch.load(view, 0)
  expect view != old_view
  expect scratch.get(old_view, 0) fails _
  expect scratch.set(old_view.slice(0, 1), 0, 2) fails _
  expect scratch.load(old_view, 0) fails _
  expect scratch.store(old_view, 1, held) fails _
  expect scratch.carve_inner(old_view, "deep", 0, 1) fails _
  expect scratch.reset(old_view) fails _
  expect scratch.release(old_view) fails _
  expect scratch.faults.all(fault => fault.problem is :forgotten and fault.region is none)
  expect scratch.get(view, 0) == 1
}

test "a fault for a forgotten region's view names only what the cell knows" {
  var (scratch, _) = with_region("work", 4, "front")
  mark = scratch.mark()
  a = scratch.carve("a", 4, 2)
  scratch.set(a, 1, 5)
  scratch.rewind(mark)
  _ = scratch.carve("b", 4, 2)

  expect scratch.get(a, 1) fails _
  expect "{scratch.faults[0]}" == """
    call 6 in step "start": get at index 1 of a view of size 2 goes through a view whose region was forgotten by a rewind
      cell 5 belongs to front/b (generation 1, 2 cells from 4)
      its last write: set front/a[1] (cell 5, generation 1), call 3 in step "start"
    """
}

test "a value or an origin outlasts the region that a rewind forgets" {
  var (scratch, work) = with_region("work", 4)
  mark = scratch.mark()
  left = scratch.carve_inner(work, "left", 0, 2)
  scratch.set(left, 0, 5)
  held = scratch.load(left, 0)
  scratch.store(work, 3, scratch.load(left, 1))
  scratch.rewind(mark)

  expect scratch.use(held) == 5
  expect scratch.get(work, 3) fails Fault { problem: :unwritten(_), .. }
  expect "{scratch.faults[0]}".contains("origin: load work/left[1] (cell 1, generation 1), call 5")
}

test "a rewind ends a nest of any depth, whose last write can then be replaced" {
  var (scratch, work) = with_region("work", 4)
  mark = scratch.mark()
  innermost = nest(edit scratch, work, List.filled(200_000, Text("inner")))
  scratch.set(innermost, 0, 1)
  expect scratch.get(innermost, 0) == 1
  scratch.rewind(mark)

  expect scratch.get(innermost, 0) fails Fault { problem: :forgotten, .. }
  expect scratch.get(work, 0) fails Fault { problem: :stale_value(_), .. }
  scratch.set(work, 0, 2)
  expect scratch.get(work, 0) == 2
}
