// Adds up frames of up to four samples, first with a bug that a plain array hides, and then
// without.
import scratch_buffer { Scratch, Unwatched, Watched }

const frames: List<List<Int>> = [[1, 2, 3, 4], [5, 6, 7]]

fn frame_totals<S: Scratch<Int>>(edit scratch: S, has_bug: Bool) -> List<Int> {
  var input = scratch.carve("input", 0, 4), totals = List<Int>()
  padded = scratch.carve("padded", 4, 4)
  for frame in frames {
    scratch.step("receive")
    input = scratch.reset(input)
    scratch.set_all(input, frame)

    scratch.step("clear")
    scratch.fill(padded.slice(frame.size, 4 - frame.size), 0)

    // The bug copies all of the input, so what an earlier frame left there replaces the zeros.
    scratch.step("stage")
    scratch.copy_all(if has_bug { input } else { input.slice(0, frame.size) }, padded)

    scratch.step("add up")
    totals.push(scratch.get_all(padded).sum())
  }

  totals
}

fn main() {
  for has_bug in [true, false] {
    Console.print(if has_bug { "With the bug" } else { "\nWithout the bug" })
    var plain = Unwatched<Int>.new(8, 0)
    Console.print("plain array: {frame_totals(edit plain, has_bug)}")

    var watched = Watched<Int>.new(8)
    totals = "{frame_totals(edit watched, has_bug)}" catch _ { "stopped" }
    Console.print("watched: {totals}\n{watched.report()}")
  }
}
