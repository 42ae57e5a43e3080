fn open(weight: Int, whole: Int) -> Chance {
  Chance { weight: Integer.from_int(weight), whole: Integer.from_int(whole), prospect: :open }
}

expect open(2, 3).text(:rounded) == "66.67%"
expect open(1, 10_000).text(:rounded) == "0.01%"
expect open(9_999, 10_000).text(:rounded) == "99.99%"
expect open(35, 100).text(:exact) == "7/20"

test "an open result is never shown as 0% or 100%" {
  expect open(each(0, 1, 50), 1_000_000).text(:rounded) == "<0.01%"
  expect open(each(999_950, 999_999, 1_000_000), 1_000_000).text(:rounded) == ">99.99%"
  expect open(0, 5).text(:exact) == "0 (not impossible)"
  expect open(5, 5).text(:exact) == "1 (not certain)"
}

test "a settled result is shown as a word" {
  style = each(Style.all)
  expect Chance { ..open(5, 5), prospect: :certain }.text(style) == "certain"
  expect Chance { ..open(0, 5), prospect: :impossible }.text(style) == "impossible"
}
