// Carries out moves in a list, each in a time that doesn't depend on the list's size.

// An item is known by the position that it starts in. The list's size stands for its end.
pub data Move { item: Size, before: Size }

// Returns the items of a list of this size, in the order that the moves leave them in.
pub fn order_after(size: Size, moves: [Move]) -> List<Size> {
  require every move in moves { move.item < size and move.before <= size }

  var ring = Ring.new(size)
  for move in moves { ring.carry_out(move) }

  var order = List<Size>(), at = size
  for _ in 0..size {
    at = ring.next[at]
    order.push(at)
  }

  order
}

// A doubly linked list, in which the end is followed by the first item.
type Ring { next: List<Size>, previous: List<Size> }

fn Ring.new(size: Size) -> Ring {
  Ring {
    next: List<Size>.filled_by(size + 1, at => if at == size { 0 } else { at + 1 }),
    previous: List<Size>.filled_by(size + 1, at => if at == 0 { size } else { at - 1 }),
  }
}

fn Ring.carry_out(edit self, move: Move) {
  if move.item == move.before { return }

  @link(@previous[move.item], @next[move.item])
  @link(@previous[move.before], move.item)
  @link(move.item, move.before)
}

fn Ring.link(edit self, first: Size, second: Size) {
  @next[first] = second
  @previous[second] = first
}
