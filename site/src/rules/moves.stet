// What dragging, nudging or deleting a piece of a well does to the plan.
import ./field { Point, Site }
import ./months { Month, horizon }
import ./plan { Plan, flow_alike }
import ./schedule { Grip, Schedule, max_rate }
import ./well { WellId }

// A keyframe or a shutdown is known by its place in the well's list. That can shift, and
// state/identity.stet keeps track of it.
pub type Piece = site | keyframe(Size) | shutdown(Size, Grip)

// A site moves by meters east and south. On a track, the distance is months later and rate lower.
pub fn shift(edit edited: Plan, id: WellId, piece: Piece, distance: Point) {
  claim piece == :site or edited.differs_only_in_schedule(old edited, id)
  claim every index, it in (old edited).wells {
    it.id != id or keeps_the_rest(piece, it.schedule, edited.wells[index].schedule)
  }

  claim every index, it in (old edited).wells {
    every month: Month {
      if it.id == id and is_out_of_reach(month, piece, it.schedule, edited.wells[index].schedule) {
        flow_alike((old edited).wells, edited.wells, month)
      }
    }
  }

  moved = edited.find(id) else return
  later = distance.x.round().to_int_clamped(-horizon, horizon)
  match piece {
    :site => edited.move(id, Site.nearest(moved.site.point() + distance))
    :keyframe(index) =>
      edited.reschedule(id, it => shift_keyframe(edit it, index, later, -distance.y))
    :shutdown(index, grip) =>
      edited.reschedule(id, it => it.set_shutdown(index, it.shutdowns[index].moved(grip, later)))
  }
}

pub table Arrow | x: Int | y: Int {
  left          | -1     | 0
  right         | 1      | 0
  up            | 0      | -1
  down          | 0      | 1
}

// A site moves by ten meters, with no rounding. On a track, it's a month or 10 m³ a day.
pub fn nudge(edit edited: Plan, id: WellId, piece: Piece, arrow: Arrow) {
  claim if piece == :site and succeeds {
    every index, it in (old edited).wells {
      it.id != id or is_nudged(arrow, it.site, edited.wells[index].site)
    }
  }

  if piece != :site {
    return shift(edit edited, id, piece, Point { x: F64(arrow.x), y: F64(arrow.y * 10) })
  }

  moved = edited.find(id) else return
  edited.move(id, moved.site.moved_by(arrow.x * 10, arrow.y * 10))
}

spec fn is_nudged(arrow: Arrow, from: Site, to: Site) -> Bool {
  match arrow {
    :left => to.x == max(from.x - 10, 40) and to.y == from.y
    :right => to.x == min(from.x + 10, 1960) and to.y == from.y
    :up => to.y == max(from.y - 10, 40) and to.x == from.x
    :down => to.y == min(from.y + 10, 1160) and to.x == from.x
  }
}

// Whether all of the track but that piece is as it was.
pub spec fn keeps_the_rest(piece: Piece, before: Schedule, after: Schedule) -> Bool {
  match piece {
    :site => after == before
    :keyframe(index) =>
      index < after.keyframes.size and after.has_only_changed(before, index, after.keyframes[index])
    :shutdown(index, _) => index < min(before.shutdowns.size, after.shutdowns.size)
      and after.shutdowns == before.shutdowns.with_item_at(index, after.shutdowns[index])
      and after.keyframes == before.keyframes
  }
}

// Whether a piece of a track has no say in that month's rate, either before it's moved or after.
pub spec fn is_out_of_reach(month: Month, piece: Piece, before: Schedule, after: Schedule) -> Bool {
  match piece {
    :site => false
    :keyframe(index) => index < min(before.keyframes.size, after.keyframes.size)
      and month < min(before.reach_of(index), after.reach_of(index))
    :shutdown(index, _) => index < min(before.shutdowns.size, after.shutdowns.size)
      and before.shutdowns[index].covers(month) == after.shutdowns[index].covers(month)
  }
}

// The rate changes by tens.
fn shift_keyframe(edit track: Schedule, index: Size, later: Int, higher: F64) {
  (month, rate) = (track.keyframes[index].month, track.keyframes[index].rate)
  tens = (higher / 10.0).round().to_int_clamped(-max_rate, max_rate)
  track.slide_keyframe(index, month + later)
  track.set_rate(index, (rate + tens * 10).clamp(0, max_rate))
}

pub fn delete(edit edited: Plan, id: WellId, piece: Piece) {
  claim if piece == :site {
    edited.has_settings_of(old edited)
      and edited.wells == (old edited).wells.filter(it => it.id != id)
  } else {
    edited.differs_only_in_schedule(old edited, id) and every index, it in (old edited).wells {
      it.id != id or has_lost_only(piece, it.schedule, edited.wells[index].schedule)
    }
  }

  match piece {
    :site => edited.remove(id)
    :keyframe(index) => edited.reschedule(id, it => it.remove_keyframe(index))
    :shutdown(index, _) => edited.reschedule(id, it => it.remove_shutdown(index))
  }
}

// Whether the track has lost that keyframe or shutdown, and nothing else.
pub spec fn has_lost_only(piece: Piece, before: Schedule, after: Schedule) -> Bool {
  match piece {
    :site => false
    :keyframe(index) => index < before.keyframes.size
      and after.keyframes == before.keyframes.without(index)
      and after.shutdowns == before.shutdowns
    :shutdown(index, _) => index < before.shutdowns.size
      and after.shutdowns == before.shutdowns.without(index)
      and after.keyframes == before.keyframes
  }
}
