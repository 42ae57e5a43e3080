test "a count of over 18 digits is shortened, unless it has to be exact" {
  ten = Integer.from_int(10)
  expect count_text(ten.pow(18).sub_int(1), :rounded) == "999,999,999,999,999,999"
  expect count_text(ten.pow(19).sub_int(1), :rounded) == "about 1.00e19"
  expect count_text(Integer.from_int(2).pow(434), :rounded) == "about 4.44e130"
  expect count_text(ten.pow(18), :exact) == "1,000,000,000,000,000,000"
}
