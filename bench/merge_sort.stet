// Sorts 65,536 items, or the number that's given, on both buffers. Each merge's temporaries are
// inner regions of one workspace.
import scratch_buffer { Scratch, Unwatched, View, Watched }

// Sorts the items, with as much workspace. Each merge's "right" begins `overlap` cells too early.
fn merge_sort<S: Scratch<Int>>(edit scratch: S, items: View, work: View, overlap: Int) {
  decreases items.size

  if items.size < 2 { return }
  low = items.slice(0, items.size / 2)
  high = items.slice(low.size, items.size - low.size)
  merge_sort(edit scratch, low, work, overlap)
  merge_sort(edit scratch, high, work, overlap)

  left = scratch.carve_inner(work, "left", 0, low.size)
  right = scratch.carve_inner(work, "right", low.size - overlap, high.size)
  scratch.copy_all(low, left)
  scratch.copy_all(high, right)
  var left_at = 0, right_at = 0
  for index in 0..items.size {
    is_left_next = right_at == right.size
      or left_at < left.size and scratch.get(left, left_at) <= scratch.get(right, right_at)
    if is_left_next {
      scratch.set(items, index, scratch.get(left, left_at))
      left_at += 1
    } else {
      scratch.set(items, index, scratch.get(right, right_at))
      right_at += 1
    }
  }

  scratch.release(left)
  scratch.release(right)
}

fn sorted_in<S: Scratch<Int>>(edit scratch: S, values: [Int], overlap: Int = 0) -> List<Int> {
  items = scratch.carve("items", 0, values.size)
  work = scratch.carve("work", values.size, values.size)
  scratch.set_all(items, values)
  merge_sort(edit scratch, items, work, overlap)
  scratch.get_all(items)
}

data BadSize {}

fn main() {
  size = Env.args().first().map(arg => arg.to_int() else fail BadSize {}) else 65_536
  if size < 0 { fail BadSize {} }

  sorted = List.filled_by(size, index => Int(index))
  var plain = Unwatched<Int>.new(2 * size, 0), watched = Watched<Int>.new(2 * size)
  Console.print("unwatched: sorted is {sorted_in(edit plain, sorted.reversed()) == sorted}")
  Console.print("watched: sorted is {sorted_in(edit watched, sorted.reversed()) == sorted}")
  Console.print("{watched.report()}")
}
