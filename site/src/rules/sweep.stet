// The field is cut into square cells, and a cell is swept once a marker has been in it.
import ./field { Point }
import ./months { Time }

pub const cell_size = 25
pub const columns = field.width / cell_size
pub const rows = field.height / cell_size
pub const cell_count = columns * rows

// Cells are numbered in reading order.
pub type Cell = Int where 0 <= it < cell_count

pub fn cell_at(point: Point) -> Cell {
  column = (point.x / F64(cell_size)).to_int_clamped(0, columns - 1)
  row = (point.y / F64(cell_size)).to_int_clamped(0, rows - 1)
  row * columns + column
}

pub fn center_of(cell: Cell) -> Point {
  Point { x: F64(cell % columns) + 0.5, y: F64(cell / columns) + 0.5 } * F64(cell_size)
}

// The number of the injector whose water is passing, and the end of the month in which it does.
pub data Visit { source: u8, time: Time }

// There's a copy for every month, so each cell is just two bytes. Both are 0 until it's swept.
pub type Sweep { first_times: List<u8>, last_sources: List<u8> }
  where first_times.size == cell_count and last_sources.size == cell_count

pub fn Sweep.new() -> Sweep {
  Sweep { first_times: List.filled(cell_count, 0), last_sources: List.filled(cell_count, 0) }
}

// No cell's first time has changed, unless it was unswept and has now been swept at `time`.
pub spec fn Sweep.grows_from(self, before: Sweep, time: Time) -> Bool {
  every cell: Cell {
    @first_times[cell] == before.first_times[cell]
      or (before.first_times[cell] == 0 and @first_times[cell] == time)
  }
}

pub fn Sweep.record(edit self, point: Point, visit: Visit) {
  claim @grows_from(old self, visit.time)
  claim visit.time == 0 or @is_swept(cell_at(point))

  cell = cell_at(point)
  if @first_times[cell] == 0 { @first_times[cell] = u8(visit.time) }
  @last_sources[cell] = visit.source
}

pub fn Sweep.is_swept(self, cell: Cell) -> Bool { @first_times[cell] != 0 }

pub fn Sweep.was_swept_by(self, cell: Cell, time: Int) -> Bool { 0 < @first_times[cell] <= time }

// Whether the latest water in the cell came from the injector with this number.
pub fn Sweep.holds(self, cell: Cell, source: Int) -> Bool { @last_sources[cell] == source }

pub fn Sweep.swept_cells(self) -> Int { @first_times.count(time => time != 0) }
