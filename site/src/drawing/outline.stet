// Turns a set of cells into smooth closed loops, to be filled by the even-odd rule.
import ../rules/field { Point }
import ../rules/sweep { Cell, columns, rows }

// The cells' corners are numbered in reading order too.
const corners_across = columns + 1

pub fn loops(is_inside: fn(Cell) -> Bool) -> List<List<Point>> {
  var edges = edges_round(List.filled_by(sweep.cell_count, cell => is_inside(cell)))
  var found = List<List<Point>>()
  for start in edges.keys() {
    corners = follow(start, edit edges)
    if not corners.is_empty() { found.push(smoothed(smoothed(smoothed(corners)))) }
  }

  found
}

// For each corner, where the edges that leave it lead. They go clockwise round the inside.
fn edges_round(inside: [Bool]) -> Map<Int, List<Int>> {
  var edges = Map<Int, List<Int>>()
  for cell, is_in in inside {
    if not is_in { continue }
    (column, row) = (cell % columns, cell / columns)
    top = row * corners_across + column
    bottom = top + corners_across
    if row == 0 or not inside[cell - columns] { edges.get_or_insert(top, []).push(top + 1) }
    if column == columns - 1 or not inside[cell + 1] {
      edges.get_or_insert(top + 1, []).push(bottom + 1)
    }

    if row == rows - 1 or not inside[cell + columns] {
      edges.get_or_insert(bottom + 1, []).push(bottom)
    }

    if column == 0 or not inside[cell - 1] { edges.get_or_insert(bottom, []).push(top) }
  }

  edges
}

// As many edges leave each corner as reach it, so this can only run out back at the start.
fn follow(start: Int, edit edges: Map<Int, List<Int>>) -> List<Point> {
  var corners = List<Point>(), at = start
  while edges.get_or_insert(at, []).pop() is some(next) {
    corners.push(
      Point { x: F64(at % corners_across), y: F64(at / corners_across) } * F64(sweep.cell_size)
    )
    at = next
  }

  corners
}

// Points on the field's boundary stay there, so that no gap opens along it.
fn smoothed(points: [Point]) -> List<Point> {
  List.filled_by(points.size, index => {
    here = points[index]
    if not field.contains(here) or here.x == 0.0 or here.y == 0.0 { return here }
    around = points[(index + points.size - 1) % points.size] + points[(index + 1) % points.size]
    here * 0.5 + around * 0.25
  })
}
