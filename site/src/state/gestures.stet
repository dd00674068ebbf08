// Dragging and nudging. A whole drag is one step to undo, and one that's interrupted is dropped.
import ../drawing/tracks
import ../rules/field { Point }
import ../rules/months
import ../rules/moves { Arrow, Piece }
import ../rules/well { WellId }
import ./editor
import ./identity { Bookmark }

// A hand wobbles by this many pixels, so a click mustn't move anything.
const slack = 4.0

// `dragged` is none until the pointer has gone further than that.
type Grab { marked: Bookmark, pointer: Int, origin: Point, dragged: Piece? = none }

var grabbed: Grab? = none

// This doesn't select the well yet, since that would remove a field before its entry was kept.
pub fn grab(event: PointerEvent, id: WellId, piece: Piece) {
  if event.button != 0 { return }
  origin = Point { x: event.client_x, y: event.client_y }
  marked = identity.bookmark(id, piece) else return
  @grabbed = Grab { marked, pointer: event.id, origin }
}

// The event has to be heard by the box that the piece moves in, since its size sets the scale.
pub fn follow(event: PointerEvent) {
  var current = @grabbed else return
  if current.pointer != event.id { return }
  id = current.marked.id
  pixels = Point { x: event.client_x, y: event.client_y } - current.origin
  piece = current.dragged else {
    if pixels.length() < slack { return }
    found = identity.find(current.marked) else return cancel()
    editor.begin_draft()

    // Only a mouse has taken the focus by now. Otherwise this could remove a field, and its entry.
    if not (event.touch or event.pen) { editor.select(id) }
    found
  }

  distance = distance_for(piece, pixels, Point { x: event.width, y: event.height })
  editor.redraft(it => moves.shift(edit it, id, piece, distance))
  current.dragged = piece
  @grabbed = current
}

fn distance_for(piece: Piece, pixels: Point, box: Point) -> Point {
  lane = Point { x: F64(months.horizon), y: F64(tracks.ceiling(editor.kept)) }
  match piece {
    :site => pixels.over(box).times(Point { x: F64(field.width), y: F64(field.height) })
    :shutdown(_, _) => pixels.over(box).times(lane)
    // Each direction has its own slack, so that a keyframe can change its time and keep its rate.
    :keyframe(_) => pixels.map(it => it - it.clamp(-slack, slack)).over(box).times(lane)
  }
}

pub fn release(event: PointerEvent) {
  if @grabbed?.pointer != event.id { return }
  @grabbed = none
  editor.keep_draft()
}

pub fn cancel() {
  @grabbed = none
  editor.drop_draft()
}

// A button that's let go in another window may never be reported.
task cancel_on_leaving {
  loop {
    await Window.wait_for(["blur"])
    cancel()
  }
}

pub fn press(event: KeyEvent, id: WellId, piece: Piece) {
  // With one of these down, the key is a shortcut of the page's or the browser's.
  if event.shift or event.ctrl or event.alt or event.meta { return }
  arrow: Arrow = match event.key {
    "ArrowLeft" => :left
    "ArrowRight" => :right
    "ArrowUp" => :up
    "ArrowDown" => :down
    "Delete" | "Backspace" if not event.repeat => return editor.delete(id, piece)
    else => return
  }

  event.prevent_default()
  event.stop_propagation()
  editor.change(it => moves.nudge(edit it, id, piece, arrow))
}
