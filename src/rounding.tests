import ./histogram { max_count }

test "running totals go to the nearest multiple, and halves go up" {
  expect rounded([3_135, 6_865], 10) == [3_140, 6_860]
  expect rounded([3_144, 6_856], 10) == [3_140, 6_860]
  expect rounded([15, 15, 15, 15], 10) == [20, 10, 20, 10]
  expect rounded([7, 7, 7], 5) == [5, 10, 5]
}

test "a step of 0 or 1 rounds nothing" { expect rounded([7, 0, 13], each(0, 1)) == [7, 0, 13] }

test "a rounded count may pass the largest count" {
  expect rounded([max_count, max_count], 600_000_000_000) == [1_200_000_000_000, 600_000_000_000]
  expect rounded([499_999_999_999, max_count], max_count - 1) == [0, 2 * max_count - 2]
}
