const small = Header { width: 6, height: 6, max_value: 255 }

expect not is_too_much(9, small, 36) and is_too_much(9, small, 35)
expect not is_too_much(0, small, 0) and not is_too_much(25, small, 100)
expect not is_too_much(25, small, none)

test "one point decides, even in the largest set" {
  largest = Header { width: 2_147_483_647, height: 2_147_483_647, max_value: 255 }
  all = 2_147_483_646 * 2_147_483_646
  expect is_too_much(1, largest, 0) and not is_too_much(all, largest, 100)
  expect is_too_much(all / 2 + 1, largest, 50) and not is_too_much(all / 2, largest, 50)
}

test "the message has commas in thousands" {
  refusal = TooMuchMoved { moving: 1234, covered: 1_000_000, is_map_saved: true }
  expect "{refusal}" == "too much moved: 1,234 of 1,000,000"
}
