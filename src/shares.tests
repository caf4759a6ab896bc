expect by_shifts(5, [10, 20]) == [1.666666667, 3.333333333]
expect by_shifts(0, [10, 20]) == [0, 0]

test "a spare billionth goes to the first share that was rounded, however little it lost" {
  expect by_shifts(2.5, [10, 20]) == [0.833333334, 1.666666666]
  expect by_shifts(0.000000001, [1, 10_000]) == [0.000000001, 0]
}

test "a share that's exact gets no spare billionth" {
  expect by_shifts(1, [0, 3, 1, 1, 1]) == [0, 0.5, 0.166666667, 0.166666667, 0.166666666]
}

test "a large output can be shared among many shifts" {
  expect by_shifts(1_000_000, [250_000_000, 750_000_000]) == [250_000, 750_000]
}
