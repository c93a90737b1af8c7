fn packed(items: [Bool]) -> BitList {
  var list = BitList.new()
  for item in items { list.push(item) }
  list
}

test "lists agree with plain ones, on either side of a word's end" {
  size = each(0, 1, 63, 64, 65, 128, 200)
  even = packed(List.filled_by(size, index => index % 2 == 0))
  thirds = packed(List.filled_by(size, index => index % 3 == 0))
  expect even.both(thirds) == packed(List.filled_by(size, index => index % 6 == 0))
  expect even.count_both(thirds) == size.ceil_div(6)
}

test "a run of items is the same as one at a time, wherever it starts and ends" {
  before = List.filled_by(each(0, 1, 63, 64, 65), index => index % 3 == 0)
  (count, item) = (each(0, 1, 2, 62, 63, 64, 65, 200), each(false, true))
  var list = packed(before)
  list.grow_by(count, item)
  expect list == packed(before + List.filled(count, item))
}
