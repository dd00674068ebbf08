// What dragging a piece of the plan does to it, or nudging one with the arrow keys.
import ./field { Point, Site }
import ./plan { Plan }
import ./well { WellId }

// A part of one well.
pub type Piece = site

// For a site, the shift is in meters east and south.
pub fn shift(edit edited: Plan, id: WellId, piece: Piece, by: Point) {
  moved = edited.find(id) else return
  match piece {
    :site => edited.move(id, Site.nearest(moved.site.point() + by))
  }
}
