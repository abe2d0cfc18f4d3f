test "moves agree with taking each item out of a list and putting it back" (steps: List<(u8, u8)>) {
  size = each(1..=6)
  moves =
    steps.map(((item, before)) => Move { item: Int(item) % size, before: Int(before) % (size + 1) })
  var order = List<Size>.filled_by(size, at => at)
  for move in moves {
    if move.item == move.before { continue }
    order.retain(item => item != move.item)
    order.insert(order.find(move.before) else order.size, move.item)
  }

  expect order_after(size, moves) == order
}

expect order_after(0, []) == []
