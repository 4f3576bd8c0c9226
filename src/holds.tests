import ../share/stickers { holding }
import ./trade { trade_of }

test "each swap holds one spare and one gap for each sticker that it lists" {
  holds = Holds([trade_of([1, 2], [4, 5]), trade_of([1], [6])])
  expect holds.free_part(holding([4, 2, 2])) == holding([2, 1, 2, 1, 1, 1])
}

test "holding more spares than there are leaves none free, and makes no gap" {
  holds = Holds([trade_of([1, 2, 3], [4, 5, 6]), trade_of([1], [4])])
  expect holds.free_part(holding([2, 1, 0, 0, 1, 3])) == holding([1, 1, 0, 1, 1, 3])
}

test "leaving one swap out frees only what no other holds" {
  (ours, other) = (trade_of([1, 2], [3, 4]), trade_of([1], [3]))
  expect Holds([ours, other]).without(ours).free_part(holding([2, 2])) == holding([1, 2, 1])
}
