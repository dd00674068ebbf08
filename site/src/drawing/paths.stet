// Writes SVG path data. Thousands of markers are drawn as one path, which a browser paints quickly.
import ../rules/field { Point }
import ../rules/sweep { Cell }
import ./outline

// A meter is less than a pixel, and whole numbers are much quicker to write and to read.
fn pair(point: Point) -> Text {
  "{(point.x + 0.5).to_int_clamped(0, field.width)} {(point.y + 0.5).to_int_clamped(0, field.height)}"
}

// Each dot is a line of no length, which shows when it's stroked with round caps.
pub fn dots(points: [Point]) -> Text { points.map(it => "M{pair(it)}h0").join("") }

pub fn line(points: [Point]) -> Text {
  if points.size < 2 { "" } else { "M{points.map(pair).join(" ")}" }
}

pub fn region(is_inside: fn(Cell) -> Bool) -> Text {
  outline.loops(cell => is_inside(cell)).map(it => "{line(it)}Z").join("")
}

expect dots([Point { x: 1.4, y: 2.6 }, Point { x: 5.0, y: 6.0 }]) == "M1 3h0M5 6h0"
expect line([Point { x: 1.0, y: 2.0 }, Point { x: 5.0, y: 6.0 }]) == "M1 2 5 6"
expect line([Point { x: 1.0, y: 2.0 }]) == ""
