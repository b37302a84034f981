fn from_scratch(seats: [Size], options: [List<Size>], wishes: [Size?] = []) -> Places {
  fill(seats, options, List<Size?>.filled(options.size, none), wishes)
}

test "a chain of moves makes room for the last taker" {
  expect from_scratch([1, 1, 1], [[0, 1], [1, 2], [0]]) == [1, 2, 0]
}

test "when seats run short, the earlier takers get them" {
  expect from_scratch([2], [[0], [], [0], [0]]) == [0, none, 0, none]
}

test "a wish is granted, unless giving it up lets one more in" {
  expect from_scratch([1, 1], [[0, 1]], wishes: [1]) == [1]
  expect from_scratch([1, 1], [[0, 1], [1]], wishes: [1, none]) == [0, 1]
}

test "a wish for a pool that isn't an option is ignored" {
  expect from_scratch([1, 1], [[0]], wishes: [1, 7]) == [0]
}
