test "the combinations are each one, each pair, and all" {
  a = Improvement.faster(:memory, 46)
  b = Improvement.faster(:multiply, 70)
  c = Improvement.faster(:cache, 1)
  expect combinations([a]) == [[a]]
  expect combinations([a, b]) == [[a], [b], [a, b]]
  expect combinations([a, b, c]) == [[a], [b], [c], [a, b], [a, c], [b, c], [a, b, c]]
}
