// Block 4 of these eight is bad.
fn is_accepted(places: List<List<Block>>) -> Bool {
  needs: List<Need> = [
    Need { content: 2, start: 1 },
    Need { content: 1, spares: 1, is_unbroken: true },
  ]
  Layout.checked(needs, List.filled_by(8, block => block == 4), places) is not none
}

expect is_accepted([[1, 0], [2, 3]])
expect is_accepted([[1, 7], [5, 6]])

test "a bad block, or one that the chip doesn't have, is refused" {
  expect not is_accepted([[1, 4], [2, 3]])
  expect not is_accepted([[1, 0], [3, 4]])
  expect not is_accepted([[1, 8], [2, 3]])
}

test "a block that's used twice is refused" {
  expect not is_accepted([[1, 1], [2, 3]])
  expect not is_accepted([[1, 3], [2, 3]])
}

test "a missing spare or piece is refused" {
  expect not is_accepted([[1, 0], [2]])
  expect not is_accepted([[1, 0]])
}

test "a wrong start or a broken run is refused" {
  expect not is_accepted([[0, 1], [2, 3]])
  expect not is_accepted([[1, 0], [3, 5]])
  expect not is_accepted([[1, 0], [3, 2]])
}
