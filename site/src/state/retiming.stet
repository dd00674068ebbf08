// A typed time is kept as the focus leaves its field, and may then sort a well's keyframes anew.
// Each one's row and handle have to go with it, or the next press would land on another keyframe.
import ../rules/months { Month, horizon }
import ../rules/well { WellId }
import ./editor

// A key for each place in a well's list of keyframes. Until one is moved, the place is its key.
var keys = Map<WellId, List<Int>>()

pub fn key_of(id: WellId, index: Size) -> Int {
  if @keys.get(id) is some(moved) { moved[index] } else { index }
}

pub fn move_keyframe(id: WellId, index: Size, to: Month) {
  var place = index
  editor.reschedule(id, it => place = it.move_keyframe(index, to))
  edit order = @keys.get_or_insert(id, List.filled_by(horizon, key => key))
  moved = order.remove(index)
  order.insert(place, moved)
}
