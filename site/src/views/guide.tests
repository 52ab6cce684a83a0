import ../rules/helpers { plies_of }

test "each example in the guide can be read, and has the plies that it says" {
  expect examples.map(example => Int(plies_of(example.code).size))
    == [3, 2, 3, 4, 4, 5, 2, 1, 1, 3, 4, 0]
}
