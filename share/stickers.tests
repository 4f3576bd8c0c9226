// `counts` has the copies of sticker 1, then those of sticker 2, and so on.
pub fn holding(counts: [Copies]) -> Collection {
  var collection = Collection {}
  for index, copies in counts {
    if copies > 0 { collection.copies[index + 1] = copies }
  }

  collection
}

test "progress counts different stickers, and spare copies" {
  var collection = holding([1, 0, 4, 2])
  collection.copies[5] = 0
  expect collection.progress(10) == Progress { got: 3, needed: 7, spares: 4 }
}

test "only a full album is 100% complete" {
  expect Progress { got: 999, needed: 1, spares: 0 }.percent() == 99
  expect Progress { got: 7, needed: 0, spares: 3 }.percent() == 100
}
