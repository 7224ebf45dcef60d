// Everything that a watched buffer has found so far.

import ./faults { Access, Fault, Stamp }

// What became of a value that was never read.
pub type Fate =
  | overwritten(Stamp)  // Another write replaced it, at this moment.
  | discarded           // Its region was reset or released.
  | lent                // An inner carve lent its cell to another region.
  | pending             // It's still in its cell.

pub data UnreadWrite { write: Access, fate: Fate }

// Both lists are in the order of the calls.
pub data Report { faults: List<Fault>, unread: List<UnreadWrite> }

Report is Shown {
  fn text(self) -> Text {
    var text = @fault_heading()
    for fault in @faults { text.add("\n{fault}") }
    "{text}\n{@unread_text()}"
  }
}

internal fn Report.fault_heading(self) -> Text { @faults.size.with_noun("fault", "faults") }

internal fn Report.unread_text(self) -> Text {
  heading = @unread.size.with_noun("write was never read", "writes were never read")
  ([heading].list() + unread_lines(@unread)).join("\n")
}

// The unread writes that one step made to one region, and that met the same fate. Regions may
// share a name, so it takes their start to tell them apart.
data Batch { step: Text, region: Text, region_start: Size, fate: Text }

// One loop can make a million unread writes, so they get a line for each batch.
fn unread_lines(unread: [UnreadWrite]) -> List<Text> {
  var batches = Map<Batch, List<Int>>()
  for each in unread {
    write = each.write
    batch = Batch {
      step: write.stamp.step.value,
      region: write.region.label(),
      region_start: write.region.start,
      fate: each.fate.wording(),
    }

    batches.get_or_insert(batch, []).push(write.cell - write.region.start)
  }

  batches.map((batch, offsets) => {
    count = offsets.size.with_noun("write", "writes")
    place = "{batch.region}[{runs_text(offsets)}] (region at cell {batch.region_start})"
    "step \"{batch.step}\": {count} to {place}, {batch.fate}"
  })
}

fn Fate.wording(self) -> Text {
  match self {
    :overwritten(stamp) => "overwritten in step \"{stamp.step.value}\""
    :discarded => "discarded by a reset or a release"
    :lent => "discarded by an inner carve"
    :pending => "still in the buffer"
  }
}

// Lists each number once, in order, and shortens three or more that are evenly spaced.
fn runs_text(numbers: [Int]) -> Text {
  var sorted = numbers.sorted(), runs = List<Text>(), at = 0
  sorted.dedup()
  while at < sorted.size {
    decreases sorted.size - at

    count = even_run_size(sorted[at..])
    if count < 3 {
      runs.push("{sorted[at]}")
      at += 1
    } else {
      gap = sorted[at + 1] - sorted[at]
      runs.push("{sorted[at]}..={sorted[at + count - 1]}{if gap > 1 { " by {gap}" } else { "" }}")
      at += count
    }
  }

  runs.join(", ")
}

// Counts the evenly spaced numbers at the start of a list.
fn even_run_size(numbers: [Int]) -> Size {
  for at in 2..numbers.size {
    if numbers[at] - numbers[at - 1] != numbers[1] - numbers[0] { return at }
  }

  numbers.size
}
