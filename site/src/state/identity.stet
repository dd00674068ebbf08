// Keeps track of which keyframe is which. A plan knows one only by its index, and that shifts when
// another is added, removed or typed past it. This matters because a typed time is only kept as the
// focus leaves its field, so the very press on a keyframe can sort them anew.
//
// Two things have to outlast such an edit:
//
// - The row or handle that has the press or the focus. Views draw each one by `key_of`, and
//   `move_keyframe` takes its key along with it.
// - The piece that a pointer has grabbed, until its drag begins. A `Bookmark` finds it again if any
//   one keyframe has changed, and gives up if one has come or gone. Once the drag has begun, any
//   other edit abandons it (editor.stet).
//
// So a new kind of edit needs nothing from here, with two exceptions. If it can sort keyframes
// anew, it has to move their keys as `move_keyframe` does. If a shortcut can set it off, and it can
// swap one piece for another, it has to call `abandon_grab` first, as Undo and Redo do.
import ../rules/months { Month, horizon }
import ../rules/moves { Piece }
import ../rules/schedule { Schedule }
import ../rules/well { WellId }
import ./editor

// A key for each place in a well's list of keyframes. Until one is moved, the place is its key.
var keys = Map<WellId, List<Int>>()

pub fn key_of(id: WellId, index: Size) -> Int {
  if @keys.get(id) is some(moved) { moved[index] } else { index }
}

pub fn move_keyframe(id: WellId, index: Size, to: Month) {
  var place = index
  editor.reschedule(id, it => place = it.move_keyframe(index, to))
  edit order = @keys.get_or_insert(id, List.filled_by(horizon, key => key))
  moved = order.remove(index)
  order.insert(place, moved)
}

// A piece, with its well's schedule as it was at the time. It's void once the edition has changed.
pub type Bookmark { pub readonly id: WellId, piece: Piece, track: Schedule, edition: Int }

var edition = 0

pub fn bookmark(id: WellId, piece: Piece) -> Bookmark? {
  Bookmark { id, piece, track: try track_of(id), edition: @edition }
}

// Where the piece is now, or none if it has gone or there's no telling which it has become.
pub fn find(marked: Bookmark) -> Piece? {
  if marked.edition != @edition { return none }
  find_again(marked.piece, marked.track, try track_of(marked.id))
}

fn track_of(id: WellId) -> Schedule? { editor.kept.find(id)?.schedule }

// These are for the shortcuts, which can be pressed while a pointer has grabbed a piece. The top
// bar's buttons go straight to the editor, which leaves the gap that README.md gives.
pub fn undo_step() {
  abandon_grab()
  editor.undo_step()
}

pub fn redo_step() {
  abandon_grab()
  editor.redo_step()
}

// A bookmark would take a keyframe that has been swapped in for its own, only changed.
fn abandon_grab() {
  @edition += 1
  editor.drop_draft()
}

fn find_again(piece: Piece, before: Schedule, after: Schedule) -> Piece? {
  match piece {
    :site => piece
    :keyframe(index) => :keyframe(try find_keyframe(index, before, after))
    :shutdown(_, _) => if after.shutdowns.size == before.shutdowns.size { piece } else { none }
  }
}

fn find_keyframe(index: Size, before: Schedule, after: Schedule) -> Size? {
  require index < before.keyframes.size

  // Whichever one keyframe is changed, and wherever that puts it, the right one is found.
  claim every from in 0..before.keyframes.size {
    every to in 0..after.keyframes.size {
      wanted = if from == index { after.keyframes[to] } else { before.keyframes[index] }
      if after.keyframes.without(to) == before.keyframes.without(from) {
        result is some(found) and after.keyframes.get(found) == wanted
      }
    }
  }

  // However much has changed, it's never taken for one of the others.
  claim every other, it in before.keyframes {
    if result is some(found) and other != index { after.keyframes.get(found) != it }
  }

  if after.keyframes.size != before.keyframes.size { return none }
  if after.keyframes.find(before.keyframes[index]) is some(unchanged) { return unchanged }
  changed = try after.keyframes.find_where(it => not before.keyframes.has(it))
  if after.keyframes[changed + 1..].all(it => before.keyframes.has(it)) { changed } else { none }
}
