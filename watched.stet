// The buffer that tests use. It checks every call against what it knows of each cell.
//
// This file has its records, its calls and their claims. The calls' helpers are in
// watched/bookkeeping.stet, the claims' terms in watched/terms.stet, and `run` in ending.stet.

must only panic explicitly

part watched/bookkeeping, watched/terms, ending

import ./faults { Access, Action, Call, CellRecord, Fault, Origin, Problem, Region, Stamp }
import ./marks { Mark }
import ./reports { Fate, Report, UnreadWrite }
import ./scratch_buffer { Scratch }
import ./views { Lease, View }

// ## What's recorded of a cell and a region

// Garbage holds no T at all, so there's no way for it to be used by mistake.
type Content<T: Copy + Owned> = value(T) | garbage(Frozen<Origin>)

// A cell's content on its way to another cell, as in a swap. Only `use` gives its value.
pub type Held<T: Copy + Owned> { content: Content<T> }

// A cell's passing between a region and one inside it.
type Handover = lent | given_back

// The last thing that was written to a cell.
type Entry<T: Copy + Owned> {
  content: Content<T>,
  write: Access,
  was_read: Bool = false,
  handover: Handover? = none,  // It's stale for good, even if the same owner gets the cell again.
}

// Whether it was written in this generation of the region that now owns its cell, and since that
// region last got the cell.
fn Entry.is_from(self, region: Region) -> Bool {
  @handover is none and @write.stamp.number > region.since.number
}

fn Entry.stale_fate(self) -> Fate {
  if @handover is :lent { :lent } else { :discarded }
}

// Makes stale whatever the outer region could otherwise take for its own.
fn hand_over<T: Copy + Owned>(edit entries: [Entry<T>?], outer: Region, handover: Handover) {
  for edit last in entries {
    if edit last is some(entry) and entry.is_from(outer) { entry.handover = handover }
  }
}

// A copy of garbage doesn't count, since nothing of worth is lost with it.
fn Entry.is_unread(self) -> Bool { not @was_read and @content is :value(_) }

// A region keeps its slot until a rewind forgets it, even once it's released.
type Slot {
  serial: Int,  // How many regions were ever carved before it. No later one can be mistaken for it.
  region: Frozen<Region>,
  parent_id: Size?,
  child_ids: Set<Size> = Set(),  // The regions that were carved from it, and aren't released.
  released: Stamp? = none,
  outer_ids: ProofOnly<SpecSet<Size>>,  // Every region around it, at any distance.
}

// ## The buffer, and what holds after every call

// It's unique because a copy would have a separate history, in which an old view could still work
// and a fault could be missing.
pub unique type Watched<T: Copy + Owned> {
  pub readonly name: Frozen<Text>?,
  entries: List<Entry<T>?>,
  owners: List<Size?>,  // For each cell, the position in `slots` of its innermost region.
  slots: List<Slot>,    // Oldest first.
  carve_count: Int,     // It counts the regions that have been forgotten too.
  now: Stamp,
  pub readonly faults: List<Fault>,
  replaced: List<UnreadWrite>,  // The unread writes that are no longer in `entries`.
}
  claim @owners.size == @entries.size
  claim every slot in @slots { slot.region.buffer_name == @name?.value }

  claim is_nested(@slots)

  // Serial numbers rise with each carve, so the regions since any mark are the last in `slots`.
  claim every id, slot in @slots {
    slot.serial < @carve_count and every older in 0..id { @slots[older].serial < slot.serial }
  }

  // A cell's owner is the innermost of the regions that hold it and haven't been released. So two
  // of those can only overlap if one is inside the other.
  claim every slot in @slots { slot.region.start + slot.region.size <= @owners.size }
  claim every cell, owner in @owners {
    if owner is some(id) { id < @slots.size and @slots[id].holds(cell) }
  }

  claim every id, slot in @slots {
    every cell in 0..@owners.size {
      if slot.holds(cell) {
        @owners[cell] is some(owner) and (owner == id or @slots[owner].is_inside(id))
      }
    }
  }

  // The harm: a region can use a value that another one wrote.
  claim every cell, owner in @owners {
    if owner is some(id) and @entries[cell] is some(entry) and entry.is_from(@slots[id].region) {
      identical(entry.write.region, @slots[id].region)
    }
  }

  // Nothing is stamped with a later call, so a new generation is newer than every write.
  claim every slot in @slots { slot.region.since.number <= @now.number }
  claim every last in @entries {
    if last is some(entry) { entry.write.stamp.number <= @now.number }
  }

  // A write is in its own cell, or else it was replaced there by a later one, and only once.
  claim every cell, last in @entries {
    if last is some(entry) { entry.write.cell == cell }
  }

  claim every each in @replaced {
    each.fate is not :pending
      and @last_write(each.write.cell) is some(later)
      and each.write.stamp.number < later.stamp.number
  }

  claim lists_each_once(@replaced)

  // A view that has ended stays that way, and only a reset, a release or a rewind can end one.
  claim every pub method {
    every view: View {
      if (old self).has_ended(view) { @has_ended(view) }
    }
  }

  claim every pub method except [reset, release, rewind] { @keeps_views(old self) }
  claim every pub method except [rewind] { @keeps_nesting(old self) }

  // No call moves a region to the other side of a mark.
  claim every pub method { @carve_count >= old @carve_count }

  // Each call that fails adds a fault, and none is ever changed or removed.
  claim every pub method {
    @faults.size == old @faults.size + (if fails { 1 } else { 0 })
      and identical(@faults[..old @faults.size], old @faults)
  }

  // The fault that's added is the one that the call fails with, and it names that call.
  claim every pub method except [step] {
    if fails Fault(fault) {
      identical(@faults.last(), fault) and identical(fault.stamp, @now)
    }
  }

  // Each call gets the next number, and belongs to the step that was last named.
  claim every pub method except [step] {
    @now.number == old @now.number + 1 and identical(@now.step, old @now.step)
  }

  claim every pub method { @entries.size == old @entries.size and @name == old @name }

  // Only a write, an inner carve, a reset, a release or a rewind changes what a cell means, and not
  // if it's refused.
  claim every pub method {
    if fails { @keeps_all_cells(old self) }
  }
  claim every pub method except [set, store, carve_inner, reset, release, rewind] {
    @keeps_all_cells(old self)
  }

  // Only a carve, a release or a rewind changes which cells are free, and not if it's refused.
  claim every pub method except [carve, release, rewind] { @keeps_all_free_cells(old self) }
  claim every pub method {
    if fails { @keeps_all_free_cells(old self) }
  }

  // Only a call that makes or ends a region changes who owns a cell, and not if it's refused.
  claim every pub method except [carve, carve_inner, reset, release, rewind] {
    @keeps_all_owners(old self)
  }
  claim every pub method {
    if fails { @keeps_all_owners(old self) }
  }

  // A cell's last writer outlasts a reset, a release and a new owner.
  claim every pub method except [set, store] { @keeps_all_last_writes(old self) }
  claim every pub method {
    if fails { @keeps_all_last_writes(old self) }
  }

  // Only a read, a write, an inner carve, a reset, a release or a rewind changes the unread
  // writes, and not if it's refused.
  claim every pub method except [get, load, set, store, carve_inner, reset, release, rewind] {
    @keeps_unread(old self)
  }
  claim every pub method {
    if fails { @keeps_unread(old self) }
  }

  // The harms: a wasted write drops out of the report, or one that was used comes back into it.
  claim every pub method except [get, load] {
    every write: Access, fate: Fate {
      if (old self).is_unread(write, fate) { @is_listed(write) }
    }
  }

  claim every pub method {
    every write: Access, fate: Fate {
      if @is_unread(write, fate) and write.stamp.number <= old @now.number {
        (old self).is_unread(write, fate) or (old self).is_unread(write, :pending)
      }
    }
  }

// Makes a buffer whose cells are all unwritten, and in no region. It refuses the views of any
// buffer with a different name, and its own goes in its reports. An empty name is no name.
pub fn Watched.new(size: Size, name: Str = "") -> Watched<T> {
  claim if name == "" { result.name is none } else { result.name?.value == name }
  claim result.size() == size and result.has_room(0, size) and result.faults.is_empty()
  claim every cell in 0..size {
    result.meaning(cell) is :blank and result.last_write(cell) is none
  }

  claim every write: Access, fate: Fate { not result.is_unread(write, fate) }

  Watched {
    name: if name.is_empty() { none } else { Frozen.of(Text(name)) },
    entries: List.filled(size, none),
    owners: List.filled(size, none),
    slots: [],
    carve_count: 0,
    now: Stamp { number: 0, step: Frozen.of(Text("start")) },
    faults: [],
    replaced: [],
  }
}

// ## The calls, which the trait Scratch describes

pub Watched<T> is Scratch<T> {
  fn size(self) -> Size { @entries.size }

  fn step(edit self, name: Str) {
    claim @now.step.value == name and @now.number == old @now.number

    @now.step = Frozen.of(Text(name))
  }

  fn carve(edit self, name: Str, start: Int, size: Int) -> View fails Fault {
    claim succeeds == (old self).has_room(start, size)
    claim if succeeds { @is_live(result) and result.size == size }
    claim if succeeds { result.buffer_name == @name }
    claim if succeeds {
      every index: Int { result.position(index) == start + index }
    }

    claim if succeeds { (old self).mark().is_before(result) }
    claim if succeeds { @is_outermost(result) and @gives_cells_to(result, old self) }
    claim @keeps_free_cells(old self, start, size)
    claim if succeeds {
      every cell in start..start + size { not @has_room(cell, 1) }
    }

    @now.number += 1
    if start < 0 or size < 0 or start > @size() - size {
      fail @record(:outside_buffer, :carve(name, start, size), none, none)
    }

    if @owners[start..start + size].find_where(owner => owner is not none) is some(offset) {
      fail @record(:neighbor, :carve(name, start, size), none, start + offset)
    }

    @add_region(name, start, size, none)
  }

  fn carve_inner(edit self, view: View, name: Str, first: Int, size: Int) -> View fails Fault {
    claim succeeds == (old self).can_lend(view, first, size)
    claim if succeeds {
      @is_live(result) and result.size == size and result.generation() == 1
    }

    claim if succeeds {
      result.buffer_name == @name and result.is_whole_region_of(result)
    }

    claim if succeeds {
      every index in 0..size { result.position(index) == view.position(first + index) }
    }

    claim if succeeds {
      @is_carved_from(result, view) and @gives_cells_to(result, old self)
    }

    claim if succeeds {
      every outer: View {
        if (old self).is_live(outer) {
          @is_inside(result, outer) == (view.shares_region(outer) or @is_inside(view, outer))
        }
      }
    }

    claim if succeeds { (old self).mark().is_before(result) }
    claim if succeeds { @wipes_only_region_of(result, old self) }
    claim if succeeds { @discards_unread_in_region_of(result, :lent, old self) }

    @now.number += 1
    if @carving_problem(view, first, size) is some(problem) {
      fail @record(problem, :carve_inner(view, name, first, size), view, none)
    }

    parent_id = view.lease.region_id
    start = view.carving_start() + first
    if @owners[start..start + size].find_where(owner => owner != parent_id) is some(offset) {
      fail @record(:neighbor, :carve_inner(view, name, first, size), view, start + offset)
    }

    hand_over(edit @entries[start..start + size], @slots[parent_id].region, :lent)
    @add_region(name, start, size, parent_id)
  }

  // Apart from the cells of the regions that it releases, this visits none, however many there are.
  fn reset(edit self, view: View) -> View fails Fault {
    claim succeeds == (old self).is_live(view)
    claim if succeeds { @is_live(result) and result.is_whole_region_of(view) }
    claim if succeeds { @gives_cells_to(result, old self) }
    claim if succeeds { result.buffer_name == @name }
    claim if succeeds { @ends_only_region_of(view, old self) } else { @keeps_views(old self) }
    claim if succeeds { @wipes_only_region_of(view, old self) }
    claim if succeeds { @discards_unread_in_region_of(view, :discarded, old self) }

    @now.number += 1
    if @view_problem(view) is some(problem) { fail @record(problem, :reset(view), view, none) }

    @remove_regions_inside(view.lease.region_id)
    edit slot = @slots[view.lease.region_id]
    var generation = slot.region.generation
    generation += 1
    slot.region = Frozen.of(Region { ..slot.region.value, generation, since: @now })
    views.whole(@name, Lease { ..view.lease, generation })
  }

  fn release(edit self, view: View) fails Fault {
    claim succeeds == (old self).is_live(view)
    claim if succeeds { @ends_only_region_of(view, old self) } else { @keeps_views(old self) }
    claim if succeeds { @wipes_only_region_of(view, old self) }
    claim if succeeds { @discards_unread_in_region_of(view, :discarded, old self) }
    claim if succeeds { @keeps_owners(old self, view.lease.start, view.lease.size) }
    claim if succeeds and (old self).is_outermost(view) {
      @has_room(view.lease.start, view.lease.size)
    }

    claim if succeeds {
      every parent: View {
        if (old self).is_live(parent) and (old self).is_carved_from(view, parent) {
          @is_live(parent) and @owns_all(parent, view.lease.start, view.lease.size)
        }
      }
    }

    claim @keeps_free_cells(old self, view.lease.start, view.lease.size)

    @now.number += 1
    if @view_problem(view) is some(problem) { fail @record(problem, :release(view), view, none) }

    @remove_regions_inside(view.lease.region_id)
    @remove_region(view.lease.region_id)
  }

  fn mark(self) -> Mark {
    claim result.buffer_name == @name
    claim every view: View {
      if @is_live(view) { not result.is_before(view) }
    }

    marks.after(@name, @carve_count)
  }

  // This also forgets the regions since the mark, even those that were already released. Their
  // views never work again.
  fn rewind(edit self, mark: Mark) fails Fault {
    claim succeeds == (mark.buffer_name == @name)
    claim terminates
    claim if fails { @keeps_views(old self) and @keeps_nesting(old self) }
    claim if succeeds { @forgets_only_regions_since(mark, old self) }
    claim if succeeds { @ends_only_regions_since(mark, old self) }
    claim if succeeds { @wipes_only_regions_since(mark, old self) }
    claim if succeeds { @discards_unread_in_regions_since(mark, old self) }

    @now.number += 1
    if mark.buffer_name != @name { fail @record(:foreign_mark, :rewind(mark), none, none) }

    // A region is newer than those around it, so the newest has none inside.
    spec before = self
    while @slots.last() is some(newest) and newest.serial >= mark.carve_count {
      invariant @only_rewound_toward(mark, before)
      decreases @slots.size

      if newest.released is none { @remove_region(@slots.size - 1) }
      _ = @slots.pop()
    }
  }

  fn get(edit self, view: View, index: Int) -> T fails Fault {
    claim if not (old self).reaches(view, index) { fails }
    claim if (old self).reaches(view, index) {
      match (old self).meaning(view.position(index)) {
        :value(value) => succeeds and identical(result, value)
        else =>
          fails and @blamed() is some(origin) and @just_found(origin, :get, view, index, old self)
      }
    }

    claim if succeeds { @marks_read(view.position(index), old self) }

    // The harm: it gives a value that was written through another region, outside or inside.
    claim if succeeds { @was_written_through(view, view.position(index)) }

    access = @begin(:get, view, index)
    match @fetch(access) {
      :value(value) => value
      :garbage(origin) =>
        fail @record(origin.problem(), :access(:get, view, index), view, access.cell)
    }
  }

  fn set(edit self, view: View, index: Int, take value: T) fails Fault {
    claim succeeds == (old self).reaches(view, index)
    claim if succeeds {
      @writes_only(view.position(index), :value(old value), old self)
    }

    claim if succeeds { @records_write(:set, view, index, old self) }
    claim if succeeds { @marks_unread(view.position(index), old self) }

    // The harm: whatever the index, it never damages a cell of another region.
    claim @keeps_cells(old self, view.lease.start, view.lease.size)
    claim @keeps_lent_cells(view, old self)

    write = @begin(:set, view, index)
    @put(write, :value(value))
  }

  fn load(edit self, view: View, index: Int) -> Held<T> fails Fault {
    claim succeeds == (old self).reaches(view, index)
    claim if succeeds {
      match result.meaning() {
        :garbage(origin) => @just_found(origin, :load, view, index, old self)
        meaning => identical(meaning, (old self).meaning(view.position(index)))
      }
    }

    claim if succeeds { @marks_read(view.position(index), old self) }
    claim if succeeds and result.meaning() is :value(_) {
      @was_written_through(view, view.position(index))
    }

    access = @begin(:load, view, index)
    Held { content: @fetch(access) }
  }

  fn store(edit self, view: View, index: Int, take held: Held<T>) fails Fault {
    claim succeeds == (old self).reaches(view, index)
    claim if succeeds { @keeps_cells(old self, view.position(index), 1) }
    claim if succeeds {
      match (old held).meaning() {
        :garbage(source) => @meaning(view.position(index)) is :garbage(origin)
          and @last_write(view.position(index)) is some(write)
          and origin.is_copy_of(source, write)
        meaning => identical(@meaning(view.position(index)), meaning)
      }
    }

    claim if succeeds { @records_write(:store, view, index, old self) }
    claim if succeeds { @marks_unread(view.position(index), old self) }
    claim @keeps_cells(old self, view.lease.start, view.lease.size)
    claim @keeps_lent_cells(view, old self)

    write = @begin(:store, view, index)
    content: Content<T> = match take held.content {
      :value(value) => :value(value)
      :garbage(origin) => :garbage(Frozen.of(origin.after_copy(write)))
    }

    @put(write, content)
  }

  fn use(edit self, take held: Held<T>) -> T fails Fault {
    claim match (old held).meaning() {
      :value(value) => succeeds and identical(result, value)
      :garbage(origin) => fails and identical(@blamed(), origin)
      :blank => false
    }

    @now.number += 1
    match take held.content {
      :value(value) => value
      :garbage(origin) => fail @record(origin.problem(), :use, none, none)
    }
  }
}

// ## What a test can ask

// Says who owns a position in the whole buffer, and who wrote it last. It doesn't count as a read.
pub fn Watched.inspect(self, cell: Int) -> CellRecord? {
  claim (result is not none) == (0 <= cell < @size())
  claim if result is some(record) { identical(record.last_write, @last_write(cell)) }

  if not 0 <= cell < @size() { return none }
  CellRecord {
    cell,
    owner: @owners[cell].map(region_id => @slots[region_id].region.value),
    last_write: @entries[cell]?.write,
  }
}

// Returns every fault so far, and every write that hasn't been read.
pub fn Watched.report(self) -> Report {
  claim identical(result.faults, @faults)
  claim every write: Access, fate: Fate {
    lists(result.unread, write, fate) == @is_unread(write, fate)
  }

  claim lists_each_once(result.unread)
  claim every i in 1..result.unread.size {
    result.unread[i - 1].write.stamp.number <= result.unread[i].write.stamp.number
  }

  var unread = copy @replaced
  for cell, last in @entries {
    invariant lists_each_once(unread)
    invariant every write: Access, fate: Fate {
      lists(unread, write, fate)
        == (lists(@replaced, write, fate) or write.cell < cell and @holds_unread(write, fate))
    }

    if last is some(entry) and entry.is_unread() {
      is_current = @owners[cell] is some(region_id) and entry.is_from(@slots[region_id].region)
      unread.push(UnreadWrite {
        write: entry.write,
        fate: if is_current { :pending } else { entry.stale_fate() },
      })
    }
  }

  unread.sort_by_int(each => each.write.stamp.number)
  Report { faults: @faults, unread }
}

// Fails with the report if there has been any fault, even one that was caught. A test shows little
// of a failure, so end one with `panic_on_faults` instead.
pub fn Watched.check(self) fails Report {
  claim succeeds == @faults.is_empty()
  claim if fails Report(report) { identical(report, @report()) }

  if not @faults.is_empty() { fail @report() }
}
