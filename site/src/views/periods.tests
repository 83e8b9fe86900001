import ../rules/fixtures { january }

test "periods are counted from their origin, in both directions" {
  expect period_with(january(each(13..=15)), january(10), 3).map(it => it.day) == [13, 14, 15]
  expect period_with(january(9), january(10), 3).map(it => it.day) == [7, 8, 9]
}
