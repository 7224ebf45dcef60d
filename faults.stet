// What a watched buffer has to say about a bad call.

import ./marks { Mark }
import ./views { View }

// When something happened: the buffer's calls are numbered from 1, and each belongs to a step that
// the code has named. Names are Frozen because every written cell refers to them.
pub data Stamp { number: Int, step: Frozen<Text> }

// One generation of a region, and the call that began it.
pub data Region {
  name: Text,
  generation: Int,
  start: Size,
  size: Size,
  since: Stamp,
  buffer_name: Text? = none,
  parent: Frozen<OuterRegion>? = none,  // The one that an inner region was carved from.
}

// A region that's around another. These are shared, so a Region is as cheap to copy at any depth.
// It isn't a Region itself, because a recursive type is slower to drop, and each access drops one.
pub data OuterRegion { name: Text, parent: Frozen<OuterRegion>? }

internal fn Region.as_parent(self) -> Frozen<OuterRegion> {
  Frozen.of(OuterRegion { name: @name, parent: @parent })
}

// Returns the names of the regions around this one, outermost first.
pub fn Region.outer_names(self) -> List<Text> {
  var names = List<Text>(), next = @parent
  while next is some(outer) {
    names.push(outer.name)
    next = outer.parent
  }

  names.reverse()
  names
}

// What a report's text calls the region.
internal fn Region.label(self) -> Text {
  if @buffer_name is some(buffer) { "{buffer}/{@shown_path()}" } else { @shown_path() }
}

// A test cuts a report short, so a whole path of any length could crowd out a fault's origin.
const longest_whole_path = 10
const last_names_shown = 8

// The whole path if it's short, and otherwise its first name, a count and its last few names.
fn Region.shown_path(self) -> Text {
  parent = @parent else return @name

  // This runs for each unread write, so it keeps only the names that may be shown as it goes
  // outward.
  var first: read OuterRegion = parent.value
  var last: List<Str> = [@name, first.name], name_count: Int = last.size
  while first.parent is some(outer) {
    first = outer.value
    name_count += 1
    if name_count <= longest_whole_path { last.push(first.name) }
  }

  last.reverse()
  if name_count <= longest_whole_path { return last.join("/") }
  left_out = name_count - 1 - last_names_shown
  "{first.name}/({left_out} more)/{last.last_items(last_names_shown).join("/")}"
}

pub type Action = get | set | load | store

// A read or a write that reached a cell. `cell` is a position in the whole buffer.
pub data Access { action: Action, cell: Size, region: Frozen<Region>, stamp: Stamp }

// What a buffer knows about one cell. The last write may be from an earlier owner or generation.
pub data CellRecord { cell: Size, owner: Region?, last_write: Access? }

// Where a meaningless value came from. If the cell was stale, and not just unwritten, `stale_write`
// is what it had been left with by an earlier generation or owner.
pub data Origin {
  first_read: Access,
  stale_write: Access?,
  copy_count: Int = 0,
  latest_copies: List<Access> = [],  // The stores that have passed it on, oldest first.
}

// Correct code may pass padding back and forth for ever, so a whole trail could fill the memory.
const max_copies_kept = 8

internal fn Origin.after_copy(self, take write: Access) -> Origin {
  var latest_copies = copy @latest_copies.last_items(max_copies_kept - 1)
  latest_copies.push(write)
  Origin { ..self, copy_count: @copy_count + 1, latest_copies }
}

// Whether both began at the same read, of a cell that had been left with the same thing.
pub spec fn Origin.has_same_start(self, other: Origin) -> Bool {
  identical(@first_read, other.first_read) and identical(@stale_write, other.stale_write)
}

// Whether this is the source, passed on by one more store.
pub spec fn Origin.is_copy_of(self, source: Origin, write: Access) -> Bool {
  earlier = source.latest_copies
  @has_same_start(source)
    and @copy_count == source.copy_count + 1
    and identical(@latest_copies, earlier[max(0, earlier.size - 7)..] + [write])
}

// What's wrong with using the value.
internal fn Origin.problem(self) -> Problem {
  if @stale_write is none { :unwritten(self) } else { :stale_value(self) }
}

// A call as the code made it. A carve has its name, start and size, an inner carve has its name,
// first index and size, and an access has its index.
pub type Call =
  | carve(Text, Int, Int)
  | carve_inner(View, Text, Int, Int)
  | access(Action, View, Int)
  | use
  | reset(View)
  | release(View)
  | rewind(Mark)

pub type Problem =
  | unwritten(Origin)    // The value is from a cell that nothing has ever written.
  | stale_value(Origin)  // The value is from a cell that wasn't written in its current generation.
  | stale_view           // The view's region has been reset since the view was made.
  | released(Stamp)      // The view's region was released, at this moment.
  | forgotten            // A rewind has forgotten the view's region, so the fault can't name it.
  | foreign_view         // The view is from another buffer.
  | neighbor             // The cell belongs to another region.
  | outside_view         // The index is outside the view, though the cell is in the same region.
  | unowned              // The index is outside the view, and the cell is in no region.
  | outside_buffer
  | strided_view  // An inner carve was given a view whose stride isn't 1.
  | foreign_mark  // A rewind was given a mark from another buffer.

// A call that was refused. `region` is the view's region as it was at that moment, and `cell` is
// the cell that the call would have touched.
pub data Fault { problem: Problem, call: Call, stamp: Stamp, region: Region?, cell: CellRecord? }

Stamp is Shown {
  fn text(self) -> Text { "call {@number} in step \"{@step.value}\"" }
}

Region is Shown {
  fn text(self) -> Text {
    "{@label()} (generation {@generation}, {@size.with_noun("cell", "cells")} from {@start})"
  }
}

// The number in brackets counts from the start of the region, whichever view was used.
Access is Shown {
  fn text(self) -> Text {
    place = "{@region.label()}[{@cell - @region.start}]"
    "{@action.name} {place} (cell {@cell}, generation {@region.generation}), {@stamp}"
  }
}

Fault is Shown {
  fn text(self) -> Text {
    var lines: List<Text> = ["{@stamp}: {@call_text()} {@problem_text()}"]
    if @region is some(region) { lines.push("region: {region}, since {region.since}") }
    if @call is :carve_inner(view, _, _, _) | :access(_, view, _) | :reset(view) | :release(view) {
      if @problem is :stale_view {
        lines.push("the view is from generation {view.generation()}")
      }

      if @problem is :foreign_view and view.buffer_name is some(name) {
        lines.push("the view is from buffer {name.value}")
      }
    }

    if @cell is some(record) {
      lines.push(
        "cell {record.cell} belongs to {record.owner.map(owner => "{owner}") else "no region"}"
      )
      if record.last_write is some(write) { lines.push("its last write: {write}") }
    }

    if @problem is :unwritten(origin) | :stale_value(origin) { lines.append(origin.lines()) }
    lines.join("\n  ")
  }
}

fn Fault.call_text(self) -> Text {
  match @call {
    :carve(name, start, size) => "carve of {name} ({size.with_noun("cell", "cells")} from {start})"
    :carve_inner(view, name, first, size) => {
      cells = size.with_noun("cell", "cells")
      "carve of {name} ({cells} from index {first}) in a view of size {view.size}"
    }
    :access(action, view, index) => "{action.name} at index {index} of a view of size {view.size}"
    :use => "use"
    :reset(_) => "reset"
    :release(_) => "release"
    :rewind(_) => "rewind"
  }
}

fn Fault.problem_text(self) -> Text {
  match @problem {
    :unwritten(_) => "needs a value that was never written"
    :stale_value(_) => "needs a value that was stale"
    :stale_view => "goes through a view from before a reset"
    :released(stamp) => "goes through a view whose region was released by {stamp}"
    :forgotten => "goes through a view whose region was forgotten by a rewind"
    :foreign_view => "goes through a view from another buffer"
    :neighbor => "strays into another region"
    :outside_view => "strays out of the view"
    :unowned => "strays out of its region"
    :outside_buffer => "doesn't fit in the buffer"
    :strided_view => "needs a view with a stride of 1"
    :foreign_mark => "was given a mark from another buffer"
  }
}

fn Origin.lines(self) -> List<Text> {
  var lines: List<Text> = ["origin: {@first_read}"]
  if @stale_write is some(write) { lines.push("left over from: {write}") }
  left_out = @copy_count - @latest_copies.size
  if left_out > 0 {
    lines.push("{left_out.with_noun("earlier copy", "earlier copies")}, and then")
  }

  lines + @latest_copies.map(write => "copied by: {write}")
}
