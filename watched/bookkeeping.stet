// The steps that a watched buffer's calls are made of.

part of watched

// ## Adding and removing regions

fn Watched.add_region(edit self, name: Str, start: Size, size: Size, parent_id: Size?) -> View {
  proved require start + size <= @owners.size
  proved require if parent_id is some(id) {
    id < @slots.size and @slots[id].released is none and @slots[id].spans(start, size)
  }

  proved require every cell in start..start + size { @owners[cell] == parent_id }

  region_id = @slots.size
  serial = @carve_count
  @carve_count += 1
  region = Region {
    name,
    generation: 1,
    start,
    size,
    since: @now,
    buffer_name: @name?.value,
    parent: parent_id.map(id => @slots[id].region.as_parent()),
  }

  @slots.push(Slot {
    serial,
    region: Frozen.of(region),
    parent_id,
    outer_ids: proof_only(ids_around(@slots, parent_id)),
  })

  if parent_id is some(id) { @slots[id].child_ids.add(region_id) }
  @owners[start..start + size].fill(region_id)
  views.whole(@name, Lease { region_id, serial, generation: 1, start, size })
}

// Releases a region that has none inside it.
fn Watched.remove_region(edit self, region_id: Size) {
  proved require region_id < @slots.size and @slots[region_id].released is none
  proved require @slots[region_id].child_ids.is_empty()
  spec removed = (old @slots)[region_id]

  claim never panics
  claim @only_gave_back(removed.region, old self)
  claim every id, slot in @slots {
    identical(slot.released, if id == region_id { @now } else { (old @slots)[id].released })
  }

  claim every cell, owner in @owners {
    if removed.holds(cell) { owner == removed.parent_id and @meaning(cell) is :blank }
  }

  claim @slots.count(slot => slot.released is none)
    < (old @slots).count(slot => slot.released is none)

  proof nothing_is_inside(@slots, region_id)
  start = @slots[region_id].region.start
  end = start + @slots[region_id].region.size
  parent_id = @slots[region_id].parent_id
  if parent_id is some(id) {
    hand_over(edit @entries[start..end], @slots[id].region, :given_back)
    @slots[id].child_ids.swap_remove(region_id)
  }

  @slots[region_id].released = @now
  @owners[start..end].fill(parent_id)
}

// Releases them from the innermost outward. It's a loop, since regions may nest to any depth.
fn Watched.remove_regions_inside(edit self, outer_id: Size) {
  proved require outer_id < @slots.size and @slots[outer_id].released is none
  claim never panics
  claim terminates
  claim @only_removed_inside(outer_id, old self) and @slots[outer_id].child_ids.is_empty()
  claim every slot in @slots { slot.released is not none or not slot.is_inside(outer_id) }

  var id = outer_id
  while id != outer_id or not @slots[id].child_ids.is_empty() {
    invariant @only_removed_inside(outer_id, old self)
    invariant id < @slots.size and @slots[id].released is none
    invariant id == outer_id or @slots[id].is_inside(outer_id)
    decreases (@slots.count(slot => slot.released is none), @slots.size - id)

    if @slots[id].child_ids.is_empty() {
      @remove_region(id)
      id = @slots[id].parent_id else panic("a region that's inside another has a parent")
    } else {
      id = @slots[id].child_ids.key_at(0)
    }
  }

  proof nothing_is_inside(@slots, outer_id)
}

// ## Reads and writes

// Counts a read or a write, and checks that it may go ahead.
fn Watched.begin(edit self, action: Action, view: View, index: Int) -> Access fails Fault {
  @now.number += 1
  if @access_problem(view, index) is some(problem) {
    fail @record(problem, :access(action, view, index), view, view.cell(index))
  }

  cell = view.cell(index) else panic("a view's cells are in its region")
  Access { action, cell, region: @slots[view.lease.region_id].region, stamp: @now }
}

fn Watched.fetch(edit self, access: Access) -> Content<T> {
  proved require access.cell < @entries.size

  if edit @entries[access.cell] is some(entry) and entry.is_from(access.region) {
    entry.was_read = true
    return entry.content
  }

  :garbage(Frozen.of(Origin { first_read: access, stale_write: @entries[access.cell]?.write }))
}

fn Watched.put(edit self, take write: Access, take content: Content<T>) {
  proved require write.cell < @entries.size and write.stamp.number == @now.number
  proved require if @last_write(write.cell) is some(last) { last.stamp.number < @now.number }
  proved require @owners[write.cell] is some(id) and identical(write.region, @slots[id].region)

  cell = write.cell
  if @entries[cell] is some(entry) and entry.is_unread() {
    fate: Fate = if entry.is_from(write.region) {
      :overwritten(write.stamp)
    } else {
      entry.stale_fate()
    }

    @replaced.push(UnreadWrite { write: entry.write, fate })
  }

  @entries[cell] = Entry { content, write }
}

// ## Refusals

fn Watched.access_problem(self, view: View, index: Int) -> Problem? {
  if @view_problem(view) is some(problem) { return problem }

  cell = view.cell(index) else return :outside_buffer
  if not 0 <= cell < @size() { return :outside_buffer }
  owner = @owners[cell] else return :unowned
  if owner != view.lease.region_id { return :neighbor }
  if view.has(index) { none } else { :outside_view }
}

fn Watched.carving_problem(self, view: View, first: Int, size: Int) -> Problem? {
  if @view_problem(view) is some(problem) { return problem }
  if view.stride != 1 { return :strided_view }
  _ = view.slice(first, size) catch _ { return :outside_view }
  none
}

fn Watched.view_problem(self, view: View) -> Problem? {
  if not @knows(view) {
    return if @has_forgotten(view) { :forgotten } else { :foreign_view }
  }

  slot = @slots[view.lease.region_id]
  if slot.released is some(stamp) { return :released(stamp) }
  if view.lease.generation < slot.region.generation { :stale_view } else { none }
}

// Whether this buffer could have given out the view, and still has its region's slot.
fn Watched.knows(self, view: View) -> Bool {
  lease = view.lease
  slot = @slots.get(lease.region_id) else return false
  view.buffer_name == @name
    and slot.serial == lease.serial
    and slot.region.start == lease.start
    and slot.region.size == lease.size
    and slot.region.generation >= lease.generation
}

// Whether this buffer once carved the view's region, and no longer has its slot.
fn Watched.has_forgotten(self, view: View) -> Bool {
  view.buffer_name == @name
    and view.lease.serial < @carve_count
    and @slots.get(view.lease.region_id)?.serial != view.lease.serial
}

// Keeps a fault, since the code under test may catch the failure, and returns it.
fn Watched.record(
  edit self,
  take problem: Problem,
  take call: Call,
  view: View?,
  cell: Int?,
) -> Fault {
  fault = Fault {
    problem,
    call,
    stamp: @now,
    region: if view is some(known) and @knows(known) {
      @slots[known.lease.region_id].region.value
    } else {
      none
    },
    cell: if cell is some(position) { @inspect(position) } else { none },
  }

  @faults.push(fault)
  fault
}
