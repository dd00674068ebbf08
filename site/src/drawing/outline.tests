fn distance(cell: Cell) -> F64 {
  (sweep.center_of(cell) - Point { x: 1000.0, y: 600.0 }).length()
}

expect loops(_ => false).is_empty()

test "the whole field keeps its square corners" {
  [edge] = loops(_ => true) else panic("there's one loop")
  expect edge.size == 2 * (80 + 48)
  expect edge.has(Point { x: 0.0, y: 0.0 }) and edge.has(Point { x: 2000.0, y: 1200.0 })
}

test "a ring has two loops, each within half a cell of its circle" {
  [outer, inner] = loops(cell => 200.0 < distance(cell) < 400.0) else panic("there are two loops")
  center = Point { x: 1000.0, y: 600.0 }
  expect outer.all(it => ((it - center).length() - 400.0).abs() < 12.5)
  expect inner.all(it => ((it - center).length() - 200.0).abs() < 12.5)
}

test "cells that meet at a corner keep all their edges" {
  expect loops(cell => cell == 100 or cell == 181).sum(it => it.size) == 8
}
