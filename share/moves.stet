// Moving one row of a set list, which may be a song or a break. The page does it to show a move at
// once, and the server does it to save it.

// The row at position `from` is taken out, and put back so that it's at position `to`.
pub data Move { from: Size, to: Size }

pub fn moved<T: Copy + Owned + Equal>(items: [T], from: Size, to: Size) -> List<T> {
  require from < items.size and to < items.size
  claim is_permutation(result, items)
  claim result[to] == items[from]
  claim result[..to] + result[to + 1..] == items[..from] + items[from + 1..]

  var rearranged: List<T> = copy items
  item = rearranged.remove(from)
  rearranged.insert(to, item)
  rearranged
}

expect moved([1, 2, 3, 4], 0, 2) == [2, 3, 1, 4]
expect moved([1, 2, 3, 4], 3, 1) == [1, 4, 2, 3]
