test "each kind of interaction, at its edges" {
  expect interaction(0, 0, 0, 100) == :no_help
  expect interaction(0, 0, 1, 100) == :only_together
  expect interaction(5, 5, 100, 100) == :only_together
  expect interaction(6, 4, 100, 100) == :first_uncovers_second
  expect interaction(4, 6, 100, 100) == :second_uncovers_first
  expect interaction(6, 5, 100, 100) == :better_together
  expect interaction(5, 6, 100, 100) == :better_together
  expect interaction(6, 6, 100, 100) == :better_together

  // Alone it saves 4, and afterward only 10.
  expect interaction(90, 4, 100, 100) == :better_together
  expect interaction(47, 47, 100, 100) == :better_together
  expect interaction(47, 48, 100, 100) == :independent
  expect interaction(99, 0, 100, 100) == :independent
  expect interaction(52, 53, 100, 100) == :independent
  expect interaction(53, 53, 100, 100) == :overlapping
}

test "one part is enough if it saves as much as the pair, and it's the better one or the first" {
  expect interaction(100, 0, 100, 100) == :first_is_enough
  expect interaction(0, 100, 100, 100) == :second_is_enough
  expect interaction(100, 100, 100, 100) == :first_is_enough
  expect interaction(100, 101, 100, 100) == :second_is_enough
  expect interaction(150, -50, 100, 100) == :first_is_enough
  expect interaction(99, 99, 100, 100) == :overlapping
}

test "a pair that loses is slower, and one that breaks even is no help, whatever its parts save" {
  (first, second) = each((0, 0), (50, -50), (-50, -50), (50, 50))
  expect interaction(first, second, -1, 1000) == :slower
  expect interaction(first, second, 0, 1000) == :no_help
}

test "a part that loses alone counts as saving nothing" {
  expect interaction(-500, 5, 100, 100) == :only_together
  expect interaction(-500, 50, 100, 100) == :second_uncovers_first
  expect interaction(50, -500, 100, 100) == :first_uncovers_second
  expect interaction(-500, 95, 100, 100) == :independent
  expect interaction(95, -500, 100, 100) == :independent
}

test "a pair that saves under a hundredth of the run is too little, whatever its parts save" {
  (first, second) = each((0, 0), (6, 4), (4, 6), (6, 6), (100, 0), (100, 100))
  expect interaction(first, second, 100, 10_001) == :too_little
  expect interaction(first, second, 100, 10_000) == interaction(first, second, 100, 100)
}

test "a hundredth is exact, in the shortest runs and the longest" {
  expect interaction(0, 0, 2, 200) == :only_together
  expect interaction(0, 0, 2, 201) == :too_little
  expect interaction(0, 0, 2, 1_000_136) == :too_little
  expect interaction(0, 0, 0, 1_000_136) == :no_help
  expect interaction(0, 0, 1, 2) == :only_together

  longest = 1 << 62
  expect interaction(0, 0, longest / 100, longest) == :too_little
  expect interaction(0, 0, longest / 100 + 1, longest) == :only_together
  expect interaction(0, 0, longest - 2, longest) == :only_together
}
