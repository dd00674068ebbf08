// The patches of the field that no water has swept.
import ./field { Point }
import ./sweep { Cell, cell_count, columns, rows }

// A smaller patch may be just a gap between markers, so it isn't listed by itself.
const least_cells = 8

// `heart` is the middle of the cell that's furthest inside the patch, whatever its shape.
pub data Patch { cells: Int, heart: Point, is_enclosed: Bool }

// The patches are in order of size, largest first.
pub data Unswept { patches: List<Patch>, scattered_cells: Int }

pub fn hectares(cells: Int) -> F64 { F64(cells * sweep.cell_size * sweep.cell_size) / 10_000.0 }

pub fn find(is_swept: fn(Cell) -> Bool) -> Unswept {
  var is_taken = List.filled_by(cell_count, cell => is_swept(cell))
  depths = depths_of(is_taken)
  var patches = List<Patch>(), scattered_cells = 0
  for seed in 0..cell_count {
    if is_taken[seed] { continue }
    cells = gather(seed, edit is_taken)
    if cells.size < least_cells {
      scattered_cells += cells.size
    } else {
      heart = sweep.center_of(cells.max_by(cell => depths[cell]) else seed)
      patches.push(Patch { cells: cells.size, heart, is_enclosed: not cells.any(is_on_edge) })
    }
  }

  Unswept { patches: patches.sorted_by(it => -it.cells), scattered_cells }
}

// Takes all the free cells that are joined to the seed, side by side.
fn gather(seed: Cell, edit is_taken: List<Bool>) -> List<Cell> {
  var cells = List<Cell>(), waiting: List<Cell> = [seed]
  while waiting.pop() is some(cell) {
    if is_taken[cell] { continue }
    is_taken[cell] = true
    cells.push(cell)
    waiting.append(neighbors(cell))
  }

  cells
}

// How many steps each cell is from swept ground or from outside the field.
fn depths_of(is_swept: [Bool]) -> List<Int> {
  var depths = List.filled_by(cell_count, cell => if is_swept[cell] { 0 } else { 1 })
  for cell in 0..cell_count {
    if is_swept[cell] or is_on_edge(cell) { continue }
    depths[cell] = min(depths[cell - 1], depths[cell - columns]) + 1
  }

  for cell in reverse 0..cell_count {
    if is_swept[cell] or is_on_edge(cell) { continue }
    depths[cell] = min(depths[cell], min(depths[cell + 1], depths[cell + columns]) + 1)
  }

  depths
}

fn is_on_edge(cell: Cell) -> Bool {
  not (0 < cell % columns < columns - 1 and 0 < cell / columns < rows - 1)
}

fn neighbors(cell: Cell) -> List<Cell> {
  var found = List<Cell>()
  if cell % columns > 0 { found.push(cell - 1) }
  if cell % columns < columns - 1 { found.push(cell + 1) }
  if cell >= columns { found.push(cell - columns) }
  if cell < cell_count - columns { found.push(cell + columns) }
  found
}

const compass: List<Text> = [
  "northwest", "north", "northeast", "west", "center", "east", "southwest", "south", "southeast",
]

// Which ninth of the field the patch's heart is in.
pub fn Patch.whereabouts(self) -> Text {
  across = (@heart.x * 3.0 / F64(field.width)).to_int_clamped(0, 2)
  down = (@heart.y * 3.0 / F64(field.height)).to_int_clamped(0, 2)
  compass[down * 3 + across]
}
