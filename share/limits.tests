const granted = Limits { ceiling: 20, minimum: 7_000 }

fn paying(total: Amount, of: Amount = 10_000) -> Figures { Figures { full_price: of, total } }

test "exactly on a limit is within it, and one cent more is not" {
  expect judge(paying(8_000), granted, is_behind: false) is :ready
  expect judge(paying(7_999.99), granted, is_behind: false) is :over_ceiling
  expect judge(paying(7_000, of: 7_500), granted, is_behind: false) is :ready
  expect judge(paying(6_999.99, of: 7_500), granted, is_behind: false) is :under_minimum
}

test "with no limits, only the full price is ready" {
  expect reasons(paying(10_000), none, behind: []) == ["At full price, it needs no signature."]
  expect judge(paying(9_999.99), none, is_behind: false) is :needs_limits
}

test "a minimum holds even at full price" {
  expect judge(paying(5_000, of: 5_000), granted, is_behind: false) is :under_minimum
}

test "each crossed limit is named, with how far it's crossed" {
  expect reasons(paying(6_550), granted, behind: []) == [
    "The 34.5% discount is over the 20% ceiling by $1,450.00.",
    "The total is under the $7,000.00 minimum by $450.00.",
  ]
}

test "the room that's left ends at the nearer limit" {
  expect room_left(paying(9_000), granted) == 1_000
  expect room_left(paying(7_200, of: 7_500), granted) == 200
  expect reasons(paying(8_000), granted, behind: [])
    == ["It's right at its limit, with nothing more to give."]
}
