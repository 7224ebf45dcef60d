import scratch_buffer { Fault }

fn expect_clean_sort(values: [Int], sorted: [Int]) {
  var watched = Watched<Int>.new(2 * values.size), plain = Unwatched<Int>.new(2 * values.size, 0)
  expect sorted_in(edit plain, values) == sorted and sorted_in(edit watched, values) == sorted
  expect "{watched.report()}" == "0 faults\n0 writes were never read"
}

test "a merge sort with inner temporaries works on both buffers" {
  expect_clean_sort([5, 3, 8, 1, 7, 2, 6, 4], [1, 2, 3, 4, 5, 6, 7, 8])
}

test "a merge sort of 65,536 items in descending order works on both buffers" {
  sorted = List.filled_by(65_536, index => Int(index))
  expect_clean_sort(sorted.reversed(), sorted)
}

test "a merge sort whose temporaries overlap is stopped at its first merge" {
  var scratch = Watched<Int>.new(16)
  expect sorted_in(edit scratch, [5, 3, 8, 1, 7, 2, 6, 4], overlap: 1) fails Fault { .. }
  expect scratch.faults.size == 1
  expect "{scratch.faults[0]}".starts_with("""
    call 12 in step "start": carve of right (1 cell from index 0) in a view of size 8 strays into another region

    """)
}
