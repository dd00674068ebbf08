// The mouse, for the page tests that press and drag.
import test_tabs { BrowserTab, css }

// So many pixels right and down from a target's top left corner, wherever that is at the time.
pub data Place { target: Text, x: F64, y: F64 }

pub fn Place.moved_by(self, right: F64, down: F64) -> Place {
  Place { ..self, x: @x + right, y: @y + down }
}

// Just inside a control.
pub fn corner_of(target: Str) -> Place { Place { target, x: 10.0, y: 10.0 } }

// A place that's given as shares of an element's width and height.
pub fn place_in(tab: BrowserTab, selector: Str, across: F64, down: F64) -> Place {
  box = tab.bounding_box(css(selector))
  Place { target: css(selector), x: across * box.width, y: down * box.height }
}

// A month in a well's lane of the timeline.
pub fn in_lane(tab: BrowserTab, name: Str, month: Int, down: F64 = 0.2) -> Place {
  place_in(tab, "[data-well={name}] .lane", F64(month) / 240.0, down)
}

// Where a target's middle is now. This stays put if the target moves.
pub fn middle_of(tab: BrowserTab, target: Str) -> Place {
  box = tab.bounding_box(target)
  Place { target: css("html"), x: box.x + box.width / 2.0, y: box.y + box.height / 2.0 }
}

// Presses the button, goes through any stops, and leaves it down.
pub fn press(tab: BrowserTab, place: Place, through: [Place] = []) {
  move(tab, [place])
  tab.pointer_down()
  move(tab, through)
}

// Goes through any stops, and lets go.
pub fn release(tab: BrowserTab, after: [Place] = []) {
  move(tab, after)
  tab.pointer_up()
}

pub fn drag(tab: BrowserTab, from: Place, stops: [Place]) {
  press(tab, from)
  release(tab, after: stops)
}

// Unlike `tab.click`, this lets the target move away between the press and the release.
pub fn click(tab: BrowserTab, place: Place) { drag(tab, place, []) }

pub fn move(tab: BrowserTab, stops: [Place]) {
  for it in stops { tab.point_at(it.target, it.x, it.y) }
}
