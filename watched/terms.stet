// The terms that claims on a watched buffer are written in. None of this is compiled. Most of them
// rest on `is_live` and `meaning`, so those come first. Importers' claims can use any that's `pub`.

part of watched

// ## Views

// Whether the view is of one of this buffer's regions, in its current generation.
pub spec fn Watched.is_live(self, view: View) -> Bool {
  lease = view.lease
  slot = @slots.get(lease.region_id) else return false
  view.buffer_name == @name
    and slot.serial == lease.serial
    and slot.released is none
    and slot.region.generation == lease.generation
    and slot.region.start == lease.start
    and slot.region.size == lease.size
}

// Whether the view's region has been reset, released or forgotten since the view was made.
pub spec fn Watched.has_ended(self, view: View) -> Bool {
  lease = view.lease
  view.buffer_name == @name
    and if @slots.get(lease.region_id) is some(slot) and slot.serial == lease.serial {
      slot.released is not none or lease.generation < slot.region.generation
    } else {
      lease.serial < @carve_count
    }
}

pub spec fn Watched.reaches(self, view: View, index: Int) -> Bool {
  @is_live(view) and 0 <= index < view.size and @owns(view, view.position(index))
}

pub spec fn Watched.keeps_views(self, before: Watched<T>) -> Bool {
  every view: View {
    if before.is_live(view) { @is_live(view) }
  }
}

// Of the views that were live before, those of this view's region and of the regions inside it have
// ended, and no others.
pub spec fn Watched.ends_only_region_of(self, view: View, before: Watched<T>) -> Bool {
  every other: View {
    if before.is_live(other) {
      if other.shares_region(view) or before.is_inside(other, view) {
        @has_ended(other)
      } else {
        @is_live(other)
      }
    }
  }
}

// ## What cells mean

// What a cell or a held value means to the code.
pub spec type Meaning<T: Copy + Owned> =
  | value(T)
  | blank  // Nothing has written the cell in this generation. A held value is never blank.
  | garbage(Origin)  // It's a copy of a blank cell.

pub spec fn Watched.meaning(self, cell: Int) -> Meaning<T> {
  if 0 <= cell < @entries.size
      and @owners[cell] is some(id)
      and @entries[cell] is some(entry)
      and entry.handover is none
      and entry.write.stamp.number > @slots[id].region.since.number {
    entry.content.meaning()
  } else {
    :blank
  }
}

pub spec fn Held.meaning(self) -> Meaning<T> { @content.meaning() }

spec fn Content.meaning(self) -> Meaning<T> {
  match self {
    :value(value) => :value(value)
    :garbage(origin) => :garbage(origin.value)
  }
}

// Every cell means what it did before, apart from the `count` that begin at `start`.
pub spec fn Watched.keeps_cells(self, before: Watched<T>, start: Int, count: Int) -> Bool {
  every cell in 0..@entries.size {
    start <= cell < start + count or identical(@meaning(cell), before.meaning(cell))
  }
}

pub spec fn Watched.keeps_all_cells(self, before: Watched<T>) -> Bool { @keeps_cells(before, 0, 0) }

pub spec fn Watched.keeps_lent_cells(self, view: View, before: Watched<T>) -> Bool {
  every cell in 0..@entries.size {
    if before.is_lent(view, cell) { identical(@meaning(cell), before.meaning(cell)) }
  }
}

pub spec fn Watched.writes_only(self, cell: Int, meaning: Meaning<T>, before: Watched<T>) -> Bool {
  0 <= cell < @entries.size and identical(@meaning(cell), meaning) and @keeps_cells(before, cell, 1)
}

pub spec fn Watched.wipes_only_region_of(self, view: View, before: Watched<T>) -> Bool {
  Lease { start, size, .. } = view.lease
  @keeps_cells(before, start, size)
    and every cell in start..start + size { @meaning(cell) is :blank }
}

// ## Who owns cells

pub spec fn Watched.owns(self, view: View, cell: Int) -> Bool {
  0 <= cell < @owners.size and @owners[cell] == view.lease.region_id
}

pub spec fn Watched.owns_all(self, view: View, start: Int, count: Int) -> Bool {
  every cell in start..start + count { @owns(view, cell) }
}

// Whether these cells are all in the buffer, and in no region.
pub spec fn Watched.has_room(self, start: Int, size: Int) -> Bool {
  start >= 0
    and size >= 0
    and start + size <= @owners.size
    and every cell in start..start + size { @owners[cell] is none }
}

// Whether the cell is in a region that's inside the view's, and hasn't been released.
pub spec fn Watched.is_lent(self, view: View, cell: Int) -> Bool {
  any slot in @slots { slot.holds(cell) and slot.is_inside(view.lease.region_id) }
}

pub spec fn Watched.can_lend(self, view: View, first: Int, size: Int) -> Bool {
  @is_live(view)
    and view.position(1) == view.position(0) + 1
    and first >= 0
    and size >= 0
    and first + size <= view.size
    and @owns_all(view, view.position(0) + first, size)
}

// Every cell has the owner that it had before, apart from the `count` that begin at `start`.
pub spec fn Watched.keeps_owners(self, before: Watched<T>, start: Int, count: Int) -> Bool {
  every cell in 0..@owners.size {
    start <= cell < start + count or @owners[cell] == before.owners[cell]
  }
}

pub spec fn Watched.keeps_all_owners(self, before: Watched<T>) -> Bool {
  @keeps_owners(before, 0, 0)
}

// The same cells are free as before, apart from the `count` that begin at `start`.
pub spec fn Watched.keeps_free_cells(self, before: Watched<T>, start: Int, count: Int) -> Bool {
  every cell in 0..@owners.size {
    start <= cell < start + count or (@owners[cell] is none) == (before.owners[cell] is none)
  }
}

pub spec fn Watched.keeps_all_free_cells(self, before: Watched<T>) -> Bool {
  @keeps_free_cells(before, 0, 0)
}

// The view's region owns all of its cells, and no other cell has a new owner.
pub spec fn Watched.gives_cells_to(self, view: View, before: Watched<T>) -> Bool {
  Lease { start, size, .. } = view.lease
  @owns_all(view, start, size) and @keeps_owners(before, start, size)
}

// ## How regions nest

pub spec fn Watched.is_outermost(self, view: View) -> Bool {
  @slots.get(view.lease.region_id) is some(slot) and slot.parent_id is none
}

pub spec fn Watched.is_carved_from(self, view: View, parent: View) -> Bool {
  @slots.get(view.lease.region_id)?.parent_id == parent.lease.region_id
}

// Whether the view's region was carved from the other's, or from one that's inside it.
pub spec fn Watched.is_inside(self, view: View, outer: View) -> Bool {
  @slots.get(view.lease.region_id) is some(slot) and slot.is_inside(outer.lease.region_id)
}

// Every region that there was is still remembered, and is inside the same ones as before.
pub spec fn Watched.keeps_nesting(self, before: Watched<T>) -> Bool {
  before.slots.size <= @slots.size and every id, slot in before.slots {
    @slots[id].serial == slot.serial
      and @slots[id].parent_id == slot.parent_id
      and identical(@slots[id].outer_ids, slot.outer_ids)
  }
}

spec fn Slot.holds(self, cell: Int) -> Bool {
  @released is none and @region.start <= cell < @region.start + @region.size
}

spec fn Slot.spans(self, start: Int, size: Int) -> Bool {
  @region.start <= start and start + size <= @region.start + @region.size
}

spec fn Slot.is_inside(self, outer_id: Size) -> Bool { @outer_ids.has(outer_id) }

// The regions around one that has this parent.
spec fn ids_around(slots: [Slot], parent_id: Size?) -> SpecSet<Size> {
  if parent_id is some(id) and id < slots.size {
    slots[id].outer_ids.with_key(id)
  } else {
    SpecSet<Size>()
  }
}

// Whether each region lies within those around it, and parents and children agree on each other.
spec fn is_nested(slots: [Slot]) -> Bool {
  every id, slot in slots {
    (match slot.parent_id {
      none => every outer: Size { not slot.is_inside(outer) }
      some(parent) => parent < id
        and (slot.released is not none
          or slots[parent].released is none and slots[parent].child_ids.has(id))
        and every outer: Size {
          slot.is_inside(outer) == (outer == parent or slots[parent].is_inside(outer))
        }
    })
      and (every outer: Size {
        if slot.is_inside(outer) {
          outer < id and slots[outer].spans(slot.region.start, slot.region.size)
        }
      })
      and every child in slot.child_ids {
        child < slots.size and slots[child].parent_id == id and slots[child].released is none
      }
  }
}

// ## Calls, last writes and origins

// The number and step of the latest call.
pub spec fn Watched.latest_call(self) -> Stamp { @now }

// Whether the access describes the latest call, which was this action at this index of a live view.
pub spec fn Watched.just_made(
  self,
  access: Access,
  action: Action,
  view: View,
  index: Int,
) -> Bool {
  slot = @slots.get(view.lease.region_id) else return false
  access.action == action
    and access.cell == view.position(index)
    and identical(access.region, slot.region)
    and identical(access.stamp, @now)
}

pub spec fn Watched.last_write(self, cell: Int) -> Access? {
  if 0 <= cell < @entries.size { @entries[cell]?.write } else { none }
}

// Whether the cell's last write went through a view of the same region, in its current generation.
pub spec fn Watched.was_written_through(self, view: View, cell: Int) -> Bool {
  slot = @slots.get(view.lease.region_id) else return false
  @last_write(cell) is some(write) and identical(write.region, slot.region)
}

// Every cell has the last write that it had before, apart from any that was `written`.
pub spec fn Watched.keeps_last_writes(self, before: Watched<T>, written: Int?) -> Bool {
  every cell in 0..@entries.size {
    written == cell or identical(@last_write(cell), before.last_write(cell))
  }
}

pub spec fn Watched.keeps_all_last_writes(self, before: Watched<T>) -> Bool {
  @keeps_last_writes(before, none)
}

// The latest call is the last write of the cell at this index, and of no other.
pub spec fn Watched.records_write(
  self,
  action: Action,
  view: View,
  index: Int,
  before: Watched<T>,
) -> Bool {
  @last_write(view.position(index)) is some(write)
    and @just_made(write, action, view, index)
    and @keeps_last_writes(before, view.position(index))
}

// Whether this is the origin of what the latest call read. The read of a blank cell begins one.
pub spec fn Watched.just_found(
  self,
  origin: Origin,
  action: Action,
  view: View,
  index: Int,
  before: Watched<T>,
) -> Bool {
  match before.meaning(view.position(index)) {
    :value(_) => false
    :blank => @just_made(origin.first_read, action, view, index)
      and identical(origin.stale_write, before.last_write(view.position(index)))
      and origin.copy_count == 0
      and origin.latest_copies.is_empty()
    :garbage(source) => identical(origin, source)
  }
}

// The origin in the latest fault, if that's for using garbage and calls it by the right name.
pub spec fn Watched.blamed(self) -> Origin? {
  fault = @faults.last() else return none
  match fault.problem {
    :unwritten(origin) if origin.stale_write is none => origin
    :stale_value(origin) if origin.stale_write is not none => origin
    else => none
  }
}

// ## Unread writes

// Whether nothing has read this write, and this is what became of it.
pub spec fn Watched.is_unread(self, write: Access, fate: Fate) -> Bool {
  lists(@replaced, write, fate) or @holds_unread(write, fate)
}

// Whether it's unread, with any fate. The first two cases only save the prover from guessing those.
pub spec fn Watched.is_listed(self, write: Access) -> Bool {
  @is_unread(write, :discarded)
    or @is_unread(write, :lent)
    or any fate: Fate { @is_unread(write, fate) }
}

spec fn Watched.holds_unread(self, write: Access, fate: Fate) -> Bool {
  write.cell < @entries.size
    and @entries[write.cell] is some(entry)
    and identical(entry.write, write)
    and entry.content is :value(_)
    and not entry.was_read
    and if @meaning(write.cell) is not :blank {
      fate is :pending
    } else if entry.handover is :lent {
      fate is :lent
    } else {
      fate is :discarded
    }
}

pub spec fn lists(unread: [UnreadWrite], write: Access, fate: Fate) -> Bool {
  any each in unread { identical(each.write, write) and identical(each.fate, fate) }
}

pub spec fn lists_each_once(unread: [UnreadWrite]) -> Bool {
  every i, first in unread {
    every j, second in unread { i == j or not identical(first.write, second.write) }
  }
}

pub spec fn Watched.keeps_unread(self, before: Watched<T>) -> Bool {
  every write: Access, fate: Fate { @is_unread(write, fate) == before.is_unread(write, fate) }
}

// The cell's last write isn't unread any more, unless it's too late to read it. No other changes.
pub spec fn Watched.marks_read(self, cell: Int, before: Watched<T>) -> Bool {
  every write: Access, fate: Fate {
    was_read = identical(before.last_write(cell), write) and before.meaning(cell) is not :blank
    @is_unread(write, fate) == (before.is_unread(write, fate) and not was_read)
  }
}

// The cell's new write is unread if it's of a value, and one that was pending there is overwritten.
pub spec fn Watched.marks_unread(self, cell: Int, before: Watched<T>) -> Bool {
  every write: Access, fate: Fate {
    @is_unread(write, fate)
      == if identical(@last_write(cell), write) {
        fate is :pending and @meaning(cell) is :value(_)
      } else if write.cell == cell and before.is_unread(write, :pending) {
        fate is :overwritten(stamp) and identical(stamp, @now)
      } else {
        before.is_unread(write, fate)
      }
  }
}

// The writes that were pending in the view's region now have this fate. No other changes.
pub spec fn Watched.discards_unread_in_region_of(
  self,
  view: View,
  new_fate: Fate,
  before: Watched<T>,
) -> Bool {
  every write: Access, fate: Fate {
    @is_unread(write, fate)
      == if view.region_has(write.cell) and before.is_unread(write, :pending) {
        identical(fate, new_fate)
      } else {
        before.is_unread(write, fate)
      }
  }
}

// ## Marks and rewinds

// How many regions it remembers, whether or not they've been released.
pub spec fn Watched.region_count(self) -> Int { @slots.size }

// Whether the cell's owner was carved since the mark.
pub spec fn Watched.is_taken_since(self, mark: Mark, cell: Int) -> Bool {
  0 <= cell < @owners.size and @owners[cell] is some(id) and @slots[id].serial >= mark.carve_count
}

// Whether the other buffer's regions are this one's oldest. Each is the same in both, apart from
// which regions are inside it.
spec fn Watched.starts_with_regions_of(self, other: Watched<T>) -> Bool {
  @keeps_nesting(other) and every id, slot in other.slots {
    identical(slot.region, @slots[id].region) and identical(slot.released, @slots[id].released)
  }
}

// It remembers just the regions from before the mark, and those are as they were.
pub spec fn Watched.forgets_only_regions_since(self, mark: Mark, before: Watched<T>) -> Bool {
  before.starts_with_regions_of(self)
    and every id, slot in before.slots { (id < @slots.size) == (slot.serial < mark.carve_count) }
}

// Of the views that were live before, those of the regions since the mark have ended, and no
// others.
pub spec fn Watched.ends_only_regions_since(self, mark: Mark, before: Watched<T>) -> Bool {
  every view: View {
    if before.is_live(view) {
      if mark.is_before(view) { @has_ended(view) } else { @is_live(view) }
    }
  }
}

// No region since the mark holds a cell, and those that they held are blank. No other cell changes.
pub spec fn Watched.wipes_only_regions_since(self, mark: Mark, before: Watched<T>) -> Bool {
  every cell in 0..@owners.size {
    not @is_taken_since(mark, cell)
      and if before.is_taken_since(mark, cell) {
        @meaning(cell) is :blank
      } else {
        @owners[cell] == before.owners[cell] and identical(@meaning(cell), before.meaning(cell))
      }
  }
}

// The writes that were pending in the regions since the mark are now discarded. No other changes.
pub spec fn Watched.discards_unread_in_regions_since(self, mark: Mark, before: Watched<T>) -> Bool {
  every write: Access, fate: Fate {
    @is_unread(write, fate)
      == if before.is_taken_since(mark, write.cell) and before.is_unread(write, :pending) {
        fate is :discarded
      } else {
        before.is_unread(write, fate)
      }
  }
}

// The regions that there were are as they were, and any others were carved since the mark.
pub spec fn Watched.only_added_regions_since(self, mark: Mark, before: Watched<T>) -> Bool {
  @starts_with_regions_of(before)
    and @carve_count >= mark.carve_count
    and every id, slot in @slots { (id < before.slots.size) == (slot.serial < mark.carve_count) }
}

// Each cell that was in a region has the same owner and meaning, unless it's in the view's region.
pub spec fn Watched.keeps_older_cells_outside(self, view: View, before: Watched<T>) -> Bool {
  every cell, owner in before.owners {
    owner is none
      or view.region_has(cell)
      or @owners[cell] == owner and identical(@meaning(cell), before.meaning(cell))
  }
}

// ## Partway through a reset, a release or a rewind

// Nothing has changed but which regions are released, and the owners and handovers of these cells.
spec fn Watched.only_gave_back(self, region: Region, before: Watched<T>) -> Bool {
  identical(self, Watched { ..before, slots: @slots, owners: @owners, entries: @entries })
    and @slots.size == before.slots.size
    and @entries.size == before.entries.size
    and @keeps_nesting(before)
    and @keeps_owners(before, region.start, region.size)
    and (every id, slot in @slots { identical(slot.region, before.slots[id].region) })
    and every cell, last in @entries {
      is_same_or_given_back(last, before.entries[cell])
        and (region.start <= cell < region.start + region.size
          or identical(last, before.entries[cell]))
    }
}

spec fn is_same_or_given_back<T: Copy + Owned>(last: Entry<T>?, before: Entry<T>?) -> Bool {
  was = before else return last is none
  last is some(entry)
    and identical(entry.content, was.content)
    and identical(entry.write, was.write)
    and entry.was_read == was.was_read
    and (entry.handover == was.handover or was.handover is none and entry.handover is :given_back)
}

// Nothing has changed, except that some regions inside this one have been released.
spec fn Watched.only_removed_inside(self, outer_id: Size, before: Watched<T>) -> Bool {
  outer_id < before.slots.size
    and @only_gave_back(before.slots[outer_id].region, before)
    and every id, slot in @slots {
      identical(slot.released, before.slots[id].released)
        or slot.is_inside(outer_id)
          and before.slots[id].released is none
          and identical(slot.released, @now)
    }
}

// Nothing has changed, except that some regions since the mark have been released and forgotten.
spec fn Watched.only_rewound_toward(self, mark: Mark, before: Watched<T>) -> Bool {
  identical(self, Watched { ..before, slots: @slots, owners: @owners, entries: @entries })
    and @entries.size == before.entries.size
    and before.starts_with_regions_of(self)
    and (every id in @slots.size..before.slots.size { before.slots[id].serial >= mark.carve_count })
    and every cell, last in @entries {
      is_same_or_given_back(last, before.entries[cell])
        and if before.owners[cell] is some(id) and id >= @slots.size {
          @meaning(cell) is :blank
        } else {
          @owners[cell] == before.owners[cell] and identical(last, before.entries[cell])
        }
    }
}

// Once a region has no children, every region that was inside it has been released.
proof fn nothing_is_inside(slots: [Slot], outer_id: Size) {
  require is_nested(slots) and outer_id < slots.size and slots[outer_id].child_ids.is_empty()
  claim every slot in slots { slot.released is not none or not slot.is_inside(outer_id) }
}
