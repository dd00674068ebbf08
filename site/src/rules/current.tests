import math { pi }
import ./field { Rock, Site }
import ./well { injector, producer }

fn open_at(id: WellId, x: Int, rate: Int) -> OpenWell {
  OpenWell { id, site: Site { x, y: 600 }, rate }
}

// The usual rock has 2 m³ of pores under each square meter.
fn carried(open: List<OpenWell>, x: F64, y: F64, time: F64) -> Fate {
  var swept = Sweep()
  flow = Current(Conditions { rock: Rock {}, open })
  flow.carry(Point { x, y }, time, edit swept, Visit { source: 1, time: 1 })
}

test "a lone injector's front encloses just the pores that its water fills" {
  :underground(end) = carried([open_at(injector(1), 1000, 400)], 1001.0, 600.0, 60.0)
    else panic("the marker has left")
  radius = (400.0 * 365.25 * 5.0 / (2.0 * pi)).sqrt()
  expect (end.x - 1000.0 - radius).abs() < 0.5 and end.y == 600.0
}

// Muskat's time for a pair is π φ h d² / 3q, which is 2,513 days or 82.6 months here.
test "water crosses between a pair of wells in the textbook's time" {
  pair: List<OpenWell> = [open_at(injector(1), 700, 300), open_at(producer(1), 1300, 300)]
  expect carried(pair, 701.0, 600.0, 82.3) is :underground(_)
  expect carried(pair, 701.0, 600.0, 82.9) == :produced(producer(1))
}

test "with every well shut, nothing moves" {
  expect carried([], 5.0, 6.0, 1.0) == :underground(Point { x: 5.0, y: 6.0 })
}

test "a marker that's pushed over the edge is beyond the boundary" {
  expect carried([open_at(injector(1), 50, 400)], 49.0, 600.0, 2.0) == :beyond
}

test "a weak producer lets a strong stream pass by" {
  open: List<OpenWell> = [open_at(injector(1), 900, 2000), open_at(producer(1), 1000, 1)]
  expect carried(open, 990.0, 602.0, 1.0) is :underground(_)
}

test "a fast marker sweeps every cell on its way, and a cell remembers its first visit" {
  var swept = Sweep()
  rock = Rock { thickness: 5, porosity: 10 }
  flow = Current(Conditions { rock, open: [open_at(injector(1), 1000, 2000)] })
  start = Point { x: 1001.0, y: 600.0 }

  // The front is 197 m out after a month, and 591 m after nine.
  _ = flow.carry(start, 1.0, edit swept, Visit { source: 1, time: 3 })
  expect swept.swept_cells() == 8
  _ = flow.carry(start, 9.0, edit swept, Visit { source: 2, time: 7 })
  expect swept.swept_cells() == 24
  cell = sweep.cell_at(start)
  expect swept.was_swept_by(cell, 3) and not swept.was_swept_by(cell, 2) and swept.holds(cell, 2)
}
