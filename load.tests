test "thirds and sevenths add up to exactly the whole processor" {
  third = Share { part: 1, whole: 3 }
  seventh = Share { part: 2000, whole: 14_000 }
  scale = Scale([third, seventh])
  expect 3 * scale.measure(third) == scale.units and 7 * scale.measure(seventh) == scale.units
}

test "units stay fine, whatever the shares" (shares: List<Share>) {
  expect Scale(shares).units > max_units / 2
}

test "a share that can't be exact is rounded up" {
  shares = [1_000_000_007, 998_244_353, 1_000_000_009].map(whole => Share { part: 1, whole })
  scale = Scale(shares)
  expect scale.measure(shares[1]) * shares[1].whole == scale.units
  expect scale.measure(shares[2]) * shares[2].whole > scale.units
}
