// The flat oil field. Distances are in meters, east and south from its northwest corner.
import json { Json }
import vectors { Vec2 }
import ./volume { Amount }

pub const width = 2000
pub const height = 1200
const area = width * height

// Wells stay this far from the boundary.
pub const setback = 40

pub type Point = Vec2<F64>

pub type East = Int where setback <= it <= width - setback
pub type South = Int where setback <= it <= height - setback

// A place where a well can be drilled.
pub data Site { x: East, y: South }
pub Site is Json

// Rounds to ten meters, so that wells are easy to line up.
pub fn Site.nearest(point: Point) -> Site {
  Site {
    x: ((point.x / 10.0).round() * 10.0).to_int_clamped(setback, width - setback),
    y: ((point.y / 10.0).round() * 10.0).to_int_clamped(setback, height - setback),
  }
}

// The site that's so many meters east and south, or as far that way as a well may be.
pub fn Site.moved_by(self, east: Int, south: Int) -> Site {
  Site {
    x: (@x + east).clamp(setback, width - setback),
    y: (@y + south).clamp(setback, height - setback),
  }
}

pub fn Site.point(self) -> Point { Point { x: F64(@x), y: F64(@y) } }

pub fn Site.distance_squared(self, other: Site) -> Int {
  (@x - other.x) * (@x - other.x) + (@y - other.y) * (@y - other.y)
}

pub fn contains(point: Point) -> Bool {
  0.0 <= point.x < F64(width) and 0.0 <= point.y < F64(height)
}

// How far a point in the field is from the boundary.
pub fn clearance(point: Point) -> F64 {
  min(min(point.x, F64(width) - point.x), min(point.y, F64(height) - point.y))
}

pub const min_thickness = 5
pub const max_thickness = 100
pub const min_porosity = 10
pub const max_porosity = 40
pub const max_unmoving = 40

pub type Thickness = Int where min_thickness <= it <= max_thickness
pub type Porosity = Int where min_porosity <= it <= max_porosity

// A percentage of the pores whose contents never move.
pub type Unmoving = Int where 0 <= it <= max_unmoving

pub data Rock {
  thickness: Thickness = 10,
  porosity: Porosity = 20,
  water_at_start: Unmoving = 0,
  oil_left_behind: Unmoving = 0,
}

pub Rock is Json

fn Rock.movable_percent(self) -> Int { 100 - @water_at_start - @oil_left_behind }

// The cubic meters of movable pores under each square meter of the field. Only they carry flow.
pub fn Rock.movable_depth(self) -> F64 {
  F64(@thickness * @porosity * @movable_percent()) / 10_000.0
}

// The whole cubic meters of movable pores under so many square meters, rounded down.
pub fn Rock.movable_under(self, square_meters: Size) -> Size {
  square_meters * @thickness * @porosity * @movable_percent() / 10_000
}

// The field's pores less the water at start.
pub fn Rock.oil_in_place(self) -> Amount {
  volume.from_cubic_meters(area * @thickness * @porosity * (100 - @water_at_start) / 10_000)
}

// The part of that which a flood could win.
pub fn Rock.movable_oil(self) -> Amount { volume.from_cubic_meters(@movable_under(area)) }
