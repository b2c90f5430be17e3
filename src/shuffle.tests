test "no two players have the same value for an object" {
  for _ in 0..100 {
    drawn = draw()
    values = List.filled_by(8, seat => drawn.values_for(seat, 22))
    for object in 0..22 { expect Set.of(values.map(row => row[object])).size == 8 }
  }
}

test "every value turns up, and a player may value two objects alike" {
  pairs = List.filled_by(600, _ => draw().values_for(0, 2))
  expect Set.of(pairs.map(pair => pair[0])).size == 20
  expect 0 < pairs.count(pair => pair[0] == pair[1]) < 100
}

test "three players can be seated in each of the six orders, and in no other" {
  orders = List.filled_by(200, _ => arrange([1, 2, 3], draw().seat_order))
  expect orders.all(order => order.sorted() == [1, 2, 3]) and Set.of(orders).size == 6
}
