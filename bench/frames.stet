// Runs frames that each carve two regions and rewind, on both buffers. The arguments are how many
// frames to run, how many empty regions to carve first, and "release" or "leave".
import scratch_buffer { Scratch, Unwatched, Watched }

data Run { frames: Int, older_regions: Int, releases_first: Bool }

fn total_of<S: Scratch<Int>>(edit scratch: S, run: Run) -> Int {
  work = scratch.carve("work", 0, 4)
  for _ in 0..run.older_regions { _ = scratch.carve("empty", 0, 0) }

  var total = 0
  for frame in 0..run.frames {
    mark = scratch.mark()
    a = scratch.carve("a", 4, 4)
    left = scratch.carve_inner(work, "left", 0, 2)
    scratch.set(a, 0, frame)
    scratch.set(left, 0, 1)
    total += scratch.get(a, 0) + scratch.get(left, 0)
    if run.releases_first {
      scratch.release(a)
      scratch.release(left)
    }

    scratch.rewind(mark)
  }

  total
}

data BadArguments {}

fn main() {
  [frames, older_regions, ending] = Env.args() else fail BadArguments {}
  if ending != "release" and ending != "leave" { fail BadArguments {} }
  run = Run {
    frames: frames.to_int() else fail BadArguments {},
    older_regions: older_regions.to_int() else fail BadArguments {},
    releases_first: ending == "release",
  }

  var plain = Unwatched<Int>.new(8, 0), watched = Watched<Int>.new(8)
  Console.print("unwatched: {total_of(edit plain, run)}")
  Console.print("watched: {total_of(edit watched, run)}")
  Console.print("{watched.report()}")
}
