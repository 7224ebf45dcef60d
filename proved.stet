// Laws about whole runs of calls. This file is only here for its proofs, and users can't import it.
// The laws are in the order of "What's proved" in README.md, under the same headings.

import ./faults { Origin }
import ./marks { Mark }
import ./reports { Report }
import ./scratch_buffer { Scratch, panic_on_faults }
import ./unwatched { Unwatched }
import ./views { View }
import ./watched { Held, Watched }

// ## Correct code

// Each access claims that it needs the view's region to own the cell. This says when it does.
pub proof fn a_region_owns_what_it_has_not_lent(scratch: Watched<Int>, view: View, cell: Int) {
  require scratch.is_live(view) and view.region_has(cell)

  claim scratch.owns(view, cell) == not scratch.is_lent(view, cell)
}

// Any call that changes a buffer, or a comparison of two marks. A Size picks one of the views, held
// values or marks made so far.
pub type Command =
  | step(Text)
  | carve(Text, Int, Int)
  | carve_inner(Size, Text, Int, Int)
  | cut(Size, Int, Int, Int)
  | reset(Size)
  | release(Size)
  | mark
  | rewind(Size)
  | compare(Size, Size)
  | get(Size, Int)
  | set(Size, Int, Int)
  | load(Size, Int)
  | store(Size, Int, Size)
  | use(Size)

// What the same call returned on a watched buffer and on a plain array.
pub data Twins<W, P> { watched: W, plain: P }

// Runs the commands on a watched buffer, and those that it allows on a plain array too. Every value
// that's read is the same in both, whatever the array held at first. And in both, two marks are
// equal exactly when no region was carved between them.
pub fn reads_and_marks_match_on_both_buffers(size: Size, filler: Int, commands: [Command]) -> Bool {
  claim result

  var watched = Watched<Int>.new(size), plain = Unwatched<Int>.new(size, filler)
  var views = List<Twins<View, View>>(), helds = List<Twins<Held<Int>, Int>>()
  var marks = List<Twins<Mark, Mark>>(), carves = 0
  var carves_before = List<Int>()  // For each of the marks, how many carves had succeeded by then.
  for command in commands {
    invariant every cell, plain_value in plain.cells {
      if watched.meaning(cell) is :value(value) { value == plain_value }
    }

    invariant every view in views { view.watched.has_same_cells(view.plain) }
    invariant every held in helds {
      if held.watched.meaning() is :value(value) { value == held.plain }
    }

    invariant watched.mark().carve_count == carves and plain.mark() == watched.mark()
    invariant carves_before.size == marks.size and every position, mark in marks {
      mark.watched.buffer_name is none
        and mark.watched.carve_count == carves_before[position]
        and mark.plain == mark.watched
    }

    {
      match command {
        :step(name) => {
          watched.step(name)
          plain.step(name)
        }
        :carve(name, start, count) => {
          views.push(Twins {
            watched: watched.carve(name, start, count),
            plain: plain.carve(name, start, count),
          })

          carves += 1
        }
        :carve_inner(pick, name, first, count) => if views.get(pick) is some(view) {
          views.push(Twins {
            watched: watched.carve_inner(view.watched, name, first, count),
            plain: plain.carve_inner(view.plain, name, first, count),
          })

          carves += 1
        }
        :cut(pick, first, stride, count) => if views.get(pick) is some(view) {
          views.push(Twins {
            watched: view.watched.strided(first, stride, count),
            plain: view.plain.strided(first, stride, count),
          })
        }
        :reset(pick) => if views.get(pick) is some(view) {
          views.push(Twins { watched: watched.reset(view.watched), plain: plain.reset(view.plain) })
        }
        :release(pick) => if views.get(pick) is some(view) {
          watched.release(view.watched)
          plain.release(view.plain)
        }
        :mark => {
          marks.push(Twins { watched: watched.mark(), plain: plain.mark() })
          carves_before.push(carves)
        }
        :rewind(pick) => if marks.get(pick) is some(mark) {
          watched.rewind(mark.watched)
          plain.rewind(mark.plain)
        }
        :compare(pick, other_pick) => if marks.get(pick) is some(mark)
            and marks.get(other_pick) is some(other) {
          should_be_equal = carves_before[pick] == carves_before[other_pick]
          if (mark.watched == other.watched) != should_be_equal { return false }
          if (mark.plain == other.plain) != should_be_equal { return false }
        }
        :get(pick, index) => if views.get(pick) is some(view) {
          if watched.get(view.watched, index) != plain.get(view.plain, index) { return false }
        }
        :set(pick, index, value) => if views.get(pick) is some(view) {
          watched.set(view.watched, index, value)
          plain.set(view.plain, index, value)
        }
        :load(pick, index) => if views.get(pick) is some(view) {
          helds.push(Twins {
            watched: watched.load(view.watched, index),
            plain: plain.load(view.plain, index),
          })
        }
        :store(pick, index, held_pick) => if views.get(pick) is some(view)
            and helds.get(held_pick) is some(held) {
          watched.store(view.watched, index, held.watched)
          plain.store(view.plain, index, held.plain)
        }
        :use(pick) => if helds.get(pick) is some(held) {
          if watched.use(held.watched) != plain.use(held.plain) { return false }
        }
      }
    } catch _ {}
  }

  true
}

// That law is about calls that return. These say that the plain array doesn't panic at any call
// that a watched buffer allows. They have the same count of carves, so neither allows one past an
// Int.
pub fn unwatched_carve_never_panics(
  edit plain: Unwatched<Int>,
  watched: Watched<Int>,
  start: Int,
  size: Int,
) {
  proved require plain.cells.size == watched.size() and watched.has_room(start, size)
  proved require plain.mark().carve_count < Int.max_value()
  claim never panics

  _ = plain.carve("region", start, size)
}

pub fn unwatched_inner_carve_never_panics(
  edit plain: Unwatched<Int>,
  watched: Watched<Int>,
  view: Twins<View, View>,
  first: Int,
  size: Int,
) {
  proved require plain.cells.size == watched.size() and view.watched.has_same_cells(view.plain)
  proved require watched.can_lend(view.watched, first, size)
  proved require plain.mark().carve_count < Int.max_value()
  claim never panics

  _ = plain.carve_inner(view.plain, "region", first, size)
}

pub fn unwatched_access_never_panics(
  edit plain: Unwatched<Int>,
  watched: Watched<Int>,
  view: Twins<View, View>,
  index: Int,
) {
  proved require plain.cells.size == watched.size() and view.watched.has_same_cells(view.plain)
  proved require watched.reaches(view.watched, index)
  claim never panics

  plain.set(view.plain, index, plain.get(view.plain, index))
  plain.store(view.plain, index, plain.use(plain.load(view.plain, index)))
}

pub fn unwatched_reset_never_panics(edit plain: Unwatched<Int>, view: View) -> View {
  proved require view.generation() < Int.max_value()
  claim never panics
  claim result.generation() == view.generation() + 1

  plain.reset(view)
}

pub fn other_unwatched_calls_never_panic(
  edit plain: Unwatched<Int>,
  view: View,
  step: Str,
  mark: Mark,
) {
  claim never panics

  plain.step(step)
  _ = plain.mark()
  plain.rewind(mark)
  plain.release(view)
}

// Nor does a watched buffer panic at a reset, while its counts of generations and calls fit an Int.
pub fn watched_reset_never_panics(edit watched: Watched<Int>, view: View) -> View {
  proved require view.generation() < Int.max_value()
  proved require watched.latest_call().number < Int.max_value()
  claim never panics
  claim if succeeds { result.generation() == view.generation() + 1 }

  watched.reset(view)
}

// ## Mistakes

// A cell of a view.
pub data Spot { view: View, index: Int }

// Copies garbage from each spot to the next, and then uses the last copy. That's always a fault,
// which names the read where the garbage began, and counts every copy.
pub fn using_a_copy_of_garbage_is_a_fault(edit scratch: Watched<Int>, first: Spot, route: [Spot]) {
  spec cell = first.view.position(first.index)

  proved require scratch.reaches(first.view, first.index)
  proved require every spot in route { scratch.reaches(spot.view, spot.index) }
  proved require scratch.meaning(first.view.position(first.index)) is not :value(_)
  claim fails
    and scratch.blamed() is some(origin)
    and began_in(origin, old scratch, cell, route.size)
  claim scratch.faults.size == old scratch.faults.size + 1

  var from = first
  for copies, to in route {
    invariant if copies == 0 {
      identical(scratch, old scratch) and identical(from, first)
    } else {
      scratch.meaning(from.view.position(from.index)) is :garbage(origin)
        and began_in(origin, old scratch, cell, copies)
    }

    scratch.store(to.view, to.index, scratch.load(from.view, from.index))
    from = to
  }

  _ = scratch.get(from.view, from.index)
}

// Whether the origin is that of what the buffer's next call reads in the cell, this many copies on.
pub spec fn began_in(origin: Origin, scratch: Watched<Int>, cell: Int, copies: Int) -> Bool {
  match scratch.meaning(cell) {
    :value(_) => false
    :blank => origin.first_read.cell == cell
      and origin.first_read.stamp.number == scratch.latest_call().number + 1
      and identical(origin.first_read.stamp.step, scratch.latest_call().step)
      and identical(origin.stale_write, scratch.last_write(cell))
      and origin.copy_count == copies
    :garbage(source) =>
      origin.has_same_start(source) and origin.copy_count == source.copy_count + copies
  }
}

pub data SpotInBuffer { buffer: Size, spot: Spot }

// Loads a blank cell, passes it along a route through any of the buffers, and uses it in any of
// them. That's always a fault, whose origin has the name of the buffer where the cell was.
pub fn an_origin_names_its_buffer(
  edit buffers: [Watched<Int>],
  first: SpotInBuffer,
  route: [SpotInBuffer],
  last: Size,
) {
  spec name = (old buffers)[first.buffer].name?.value
  spec cell = first.spot.view.position(first.spot.index)

  proved require can_reach(buffers, first) and last < buffers.size
  proved require every next in route { can_reach(buffers, next) }
  proved require buffers[first.buffer].meaning(first.spot.view.position(first.spot.index)) is :blank
  claim fails
    and buffers[last].blamed() is some(origin)
    and origin.first_read.region.buffer_name == name
    and origin.first_read.cell == cell

  var held = buffers[first.buffer].load(first.spot.view, first.spot.index)
  for next in route {
    invariant held.meaning() is :garbage(origin)
      and origin.first_read.region.buffer_name == name
      and origin.first_read.cell == cell

    buffers[next.buffer].store(next.spot.view, next.spot.index, held)
    held = buffers[next.buffer].load(next.spot.view, next.spot.index)
  }

  _ = buffers[last].use(held)
}

pub spec fn can_reach(buffers: [Watched<Int>], place: SpotInBuffer) -> Bool {
  place.buffer < buffers.size and buffers[place.buffer].reaches(place.spot.view, place.spot.index)
}

// The harm: a view outlives a region around it. This carves each region inside the one before, as
// deep as it's asked to, and then resets or releases the region that it began with.
pub fn ending_a_region_ends_those_inside_it(
  edit scratch: Watched<Int>,
  outer: View,
  cuts: [(Int, Int)],
  is_reset: Bool,
) -> List<View> {
  claim if succeeds {
    result.size == cuts.size and every view in result { scratch.has_ended(view) }
  }

  var views = List<View>(), innermost = outer
  for (first, size) in cuts {
    invariant identical(innermost, outer)
      or scratch.is_live(outer) and scratch.is_inside(innermost, outer)
    invariant every view in views { scratch.is_live(view) and scratch.is_inside(view, outer) }

    innermost = scratch.carve_inner(innermost, "inner", first, size)
    views.push(innermost)
  }

  if is_reset { _ = scratch.reset(outer) } else { scratch.release(outer) }
  views
}

// Watched claims that a view that has ended stays that way, and each call claims that it refuses a
// view that isn't live. This joins the two.
pub proof fn an_ended_view_is_not_live(scratch: Watched<Int>, view: View) {
  require scratch.has_ended(view)

  claim not scratch.is_live(view)
}

// The harm: a view reaches a cell of a region that isn't its own, or one around its own.
pub proof fn only_the_innermost_region_reaches_a_cell(
  scratch: Watched<Int>,
  spot: Spot,
  other: View,
) {
  require scratch.reaches(spot.view, spot.index)
  require scratch.is_live(other) and other.region_has(spot.view.position(spot.index))

  claim spot.view.shares_region(other) or scratch.is_inside(spot.view, other)
  claim not scratch.is_inside(other, spot.view)
}

// The harm: a helper writes wherever it likes, and its caller finds one of those values, or loses
// one that it didn't lend.
pub fn no_value_passes_through_a_loan(
  edit scratch: Watched<Int>,
  work: View,
  first: Int,
  size: Int,
  writes: [(Int, Int)],
) {
  spec start = work.position(0) + first

  proved require scratch.can_lend(work, first, size)
  claim succeeds and scratch.is_live(work) and scratch.keeps_all_owners(old scratch)
  claim scratch.keeps_cells(old scratch, start, size)
  claim every cell in start..start + size { scratch.meaning(cell) is :blank }

  lent = scratch.carve_inner(work, "lent", first, size)

  // This makes the proof several times quicker.
  prove lent.lease.size == size and (size == 0 or lent.lease.start == start)
  for (index, value) in writes {
    invariant scratch.keeps_cells(old scratch, start, size)

    scratch.set(lent, index, value) catch _ {}
  }

  scratch.release(lent)
}

// Any call that goes through a view.
pub type Attempt =
  | carve_inner(Int, Int)
  | get(Int)
  | set(Int, Int)
  | load(Int)
  | store(Int, Held<Int>)
  | reset
  | release

// The harm: a view reads or changes something in a buffer whose name differs from its maker's. The
// claims on both carves, `reset`, `slice` and `strided` say that every view has its maker's name.
pub fn a_foreign_view_is_refused(edit scratch: Watched<Int>, view: View, attempt: Attempt) {
  proved require view.buffer_name != scratch.name
  claim fails and scratch.faults.last() is some(fault) and fault.problem is :foreign_view
  claim scratch.keeps_all_cells(old scratch) and scratch.keeps_all_last_writes(old scratch)
  claim scratch.keeps_views(old scratch) and scratch.keeps_all_free_cells(old scratch)
  claim scratch.keeps_unread(old scratch) and scratch.keeps_all_owners(old scratch)

  match attempt {
    :carve_inner(first, size) => _ = scratch.carve_inner(view, "region", first, size)
    :get(index) => _ = scratch.get(view, index)
    :set(index, value) => scratch.set(view, index, value)
    :load(index) => _ = scratch.load(view, index)
    :store(index, held) => scratch.store(view, index, held)
    :reset => _ = scratch.reset(view)
    :release => scratch.release(view)
  }
}

// ## Rewinds

// What a helper does with its caller's view, and with those that it has made. A Size picks one.
pub type Chore =
  | carve(Int, Int)
  | borrow(Int, Int)
  | carve_inner(Size, Int, Int)
  | set(Size, Int, Int)
  | release(Size)

// The harms: a frame leaves a cell taken, a view that works or a record that takes memory, or its
// rewind takes a region or a value from the caller. This returns the views that the helper made.
pub fn a_rewind_cleans_up_after_a_helper(
  edit scratch: Watched<Int>,
  work: View,
  chores: [Chore],
) -> List<View> {
  claim succeeds
  claim scratch.region_count() == (old scratch).region_count()
  claim scratch.keeps_all_owners(old scratch) and scratch.keeps_views(old scratch)
  claim scratch.keeps_cells(old scratch, work.lease.start, work.lease.size)
  claim if succeeds {
    every view in result { scratch.has_ended(view) }
  }

  mark = scratch.mark()
  var views = List<View>()
  for chore in chores {
    invariant scratch.only_added_regions_since(mark, old scratch)
    invariant scratch.keeps_older_cells_outside(work, old scratch)
    invariant every view in views {
      mark.is_before(view) and (scratch.is_live(view) or scratch.has_ended(view))
    }

    {
      match chore {
        :carve(start, size) => views.push(scratch.carve("region", start, size))
        :borrow(first, size) => views.push(scratch.carve_inner(work, "lent", first, size))
        :carve_inner(pick, first, size) => if views.get(pick) is some(view) {
          views.push(scratch.carve_inner(view, "inner", first, size))
        }
        :set(pick, index, value) => if views.get(pick) is some(view) {
          scratch.set(view, index, value)
        }
        :release(pick) => if views.get(pick) is some(view) { scratch.release(view) }
      }
    } catch _ {}
  }

  scratch.rewind(mark)
  views
}

// ## Reports

// `panic_on_faults` claims that it returns only if there's no fault. This says that it then does.
pub fn ending_a_clean_test_never_panics(all: [Report]) {
  proved require every report in all { report.faults.is_empty() }
  claim never panics

  panic_on_faults(all)
}

// ## Whole views

// A Watched gets its calls on whole views from the trait Scratch, where a claim can't use a
// Watched's terms. So their claims are here.

pub fn fill_writes_just_its_view(edit scratch: Watched<Int>, view: View, value: Int) {
  claim succeeds == reaches_first(old scratch, view, view.size)
  claim changes_only(scratch, view, old scratch)
  claim scratch.faults.size == old scratch.faults.size + (if fails { 1 } else { 0 })
  claim if succeeds {
    every index in 0..view.size {
      scratch.meaning(view.position(index)) is :value(found) and found == value
    }
  }

  scratch.fill(view, value)
}

pub fn set_all_writes_just_its_view(edit scratch: Watched<Int>, view: View, values: [Int]) {
  claim succeeds == reaches_first(old scratch, view, values.size)
  claim changes_only(scratch, view, old scratch)
  claim scratch.faults.size == old scratch.faults.size + (if fails { 1 } else { 0 })

  // With a stride of 0, each value replaces the one before.
  claim if succeeds and view.position(0) != view.position(1) {
    every index, value in values {
      scratch.meaning(view.position(index)) is :value(found) and found == value
    }
  }

  scratch.set_all(view, values)
}

// Whether a copy is allowed doesn't depend on what its cells hold, or on whether its views overlap.
pub fn copy_all_changes_only_its_target(edit scratch: Watched<Int>, from: View, to: View) {
  claim succeeds
    == (reaches_first(old scratch, from, from.size) and reaches_first(old scratch, to, from.size))
  claim changes_only(scratch, to, old scratch)
  claim scratch.faults.size == old scratch.faults.size + (if fails { 1 } else { 0 })

  scratch.copy_all(from, to)
}

pub fn get_all_returns_the_values(edit scratch: Watched<Int>, view: View) -> List<Int> {
  claim succeeds == every index in 0..view.size {
    (old scratch).reaches(view, index) and (old scratch).meaning(view.position(index)) is :value(_)
  }

  claim if succeeds { result.size == view.size }
  claim if succeeds {
    every index, value in result {
      (old scratch).meaning(view.position(index)) is :value(found) and found == value
    }
  }

  claim scratch.keeps_all_cells(old scratch)
  claim scratch.faults.size == old scratch.faults.size + (if fails { 1 } else { 0 })

  scratch.get_all(view)
}

// Whether the first `count` indexes of the view can all be read and written.
pub spec fn reaches_first(scratch: Watched<Int>, view: View, count: Int) -> Bool {
  every index in 0..count { scratch.reaches(view, index) }
}

// Every cell that isn't in the view means what it did before.
pub spec fn changes_only(scratch: Watched<Int>, view: View, before: Watched<Int>) -> Bool {
  every cell in 0..before.size() {
    identical(scratch.meaning(cell), before.meaning(cell))
      or any index in 0..view.size { view.position(index) == cell }
  }
}
