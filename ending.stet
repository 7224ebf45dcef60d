// How a test ends when a watched buffer has a fault: by `Watched.run`, or by `panic_on_faults`.
//
// Both panic, because a test shows much more of a panic than of a failure. It shows each value in
// the message under the name that it has here, and cuts each one short by itself. So a report's
// faults and its unread writes are separate values, and neither can crowd out the other. The faults
// come first, since the unread writes may take too long to word.

part of watched

// Runs a test's code with a new buffer, and passes on its result or its own failure. But if there's
// any fault, caught or not, it panics with the report. Put `expect` around this call: an `expect`
// inside `code` would end the test at a fault, before the report could be shown, as a panic there
// does. `name` is the buffer's name, as in `new`.
pub fn Watched.run<T: Copy + Owned, R: Owned, E>(
  size: Size,
  code: fn(edit Watched<T>) -> R fails E,
  name: Str = "",
) -> R fails E {
  var scratch = Watched<T>.new(size, name)
  outcome = code(edit scratch) catch problem {
    scratch.end_run()
    fail problem
  }

  scratch.end_run()
  outcome
}

fn Watched.end_run(self) {
  @check() catch report {
    faults = Section.faults(report)
    unread = Section.unread(report)
    panic("the scratch buffer was misused: {faults} {unread}")
  }
}

// This is `panic_on_faults`, which importers can only get from scratch_buffer.stet.
internal fn end_test(all: [Report]) {
  claim every report in all { report.faults.is_empty() }

  var misused = List<Size>(), faults = List<Section>(), unread = List<Section>()
  for position, report in all {
    if report.faults.is_empty() { continue }
    misused.push(position)
    faults.push(:faults(report))
    unread.push(:unread(report))
  }

  // A panic has a fixed number of values, so any buffers after the third share its two.
  match misused.size {
    0 => {}
    1 => panic("a scratch buffer was misused: {misused} {faults[0]} {unread[0]}")
    2 => panic(
      "scratch buffers were misused: {misused} {faults[0]} {faults[1]} {unread[0]} {unread[1]}"
    )
    else => {
      other_faults = Sections { all: faults[2..] }
      other_unread = Sections { all: unread[2..] }
      panic("""
        scratch buffers were misused: {misused}
        {faults[0]} {faults[1]} {other_faults} {unread[0]} {unread[1]} {other_unread}
        """)
    }
  }
}

// Half of a report, as a value for a panic, which would show a Text quoted and on one line. It
// isn't worded until it's shown, since wording all of a deep report can outlast a test's time
// limit.
type Section = faults(read Report) | unread(read Report)

Section is Shown {
  fn text(self) -> Text {
    match self {
      :faults(report) => first_faults(report)
      :unread(report) => report.unread_text()
    }
  }
}

// Sections that have to share one of a panic's values.
type Sections { all: [Section] }

Sections is Shown {
  fn text(self) -> Text { @all.map(section => "{section}").join("\n") }
}

// A test cuts each of a panic's values after this many.
const bytes_shown = 2000

// Words a report's faults only as far as a test shows them.
fn first_faults(report: Report) -> Text {
  var text = report.fault_heading()
  for fault in report.faults {
    if text.size > bytes_shown { return "{text}\n…" }
    text.add("\n{fault}")
  }

  text
}
