fn first_ten(step: Int, offset: Int) -> List<Int> {
  var positions = List<Int>()
  for position in 1..=10 {
    if (Formula { step, offset }).selects(position) { positions.push(position) }
  }

  positions
}

test "a positive step counts up from the offset" {
  expect first_ten(2, 1) == [1, 3, 5, 7, 9]
  expect first_ten(3, 7) == [7, 10]
  expect first_ten(4, -6) == [2, 6, 10]
}

test "a negative step counts down from the offset" {
  expect first_ten(-1, 3) == [1, 2, 3]
  expect first_ten(-3, 8) == [2, 5, 8]
  expect first_ten(-2, 0) == [] and first_ten(-2, -4) == []
}

test "a step of zero selects just the offset" {
  expect first_ten(0, 4) == [4]
  expect first_ten(0, 0) == [] and first_ten(0, -1) == []
}

test "the largest numbers don't overflow" {
  expect first_ten(1, Int.min_value()).size == 10
  expect first_ten(-1, Int.max_value()).size == 10
  expect first_ten(Int.min_value(), 5) == [5]
  expect first_ten(Int.max_value(), 2 - Int.max_value()) == [2]
}
