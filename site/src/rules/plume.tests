import ./well { injector, producer }

const inflow = OpenWell { id: injector(1), site: Site { x: 900, y: 600 }, rate: 300 }
const outflow = OpenWell { id: producer(1), site: Site { x: 1100, y: 600 }, rate: 300 }

fn run(take start: Plume, open: List<OpenWell>, count: Time) -> Plume {
  var plume = start, swept = Sweep()
  for time in 1..=count {
    plume = plume.after(Conditions { rock: Rock {}, open }, time, edit swept)
  }

  plume
}

test marker_volume {
  Rock {} => 1000
  Rock { water_at_start: 20, oil_left_behind: 25 } => 550
  Rock { water_at_start: 40, oil_left_behind: 40 } => 200
  Rock { thickness: 7, porosity: 13, water_at_start: 21, oil_left_behind: 27 } => 236
}

test "a marker is released for each 1,000 m³, however slowly that goes in" {
  expect run(Plume(injector(1)), [inflow], 12).released == 109
  expect run(Plume(injector(1)), [OpenWell { ..inflow, rate: 1 }], 240).released == 7
}

test "a plume takes no markers from another injector" {
  expect run(Plume(injector(2)), [inflow], 12).released == 0
}

test "the markers of one month are spread out by when they were released" {
  plume = run(Plume(injector(1)), [inflow], 1)
  distances = plume.latest.underground.map(it => (it.at - inflow.site.point()).length())

  // Of 9,131 m³, the first marker has 8,131 behind it, and the last 131.
  exact = [35.97, 33.69, 31.24, 28.58, 25.64, 22.32, 18.42, 13.42, 4.57]
  expect distances.size == 9
  for index, distance in distances { expect (distance - exact[index]).abs() < 0.25 }
}

test "a producer captures markers only while it's open" {
  flowing = run(Plume(injector(1)), [inflow, outflow], 24)
  expect flowing.produced > 0
  shut = run(flowing, [inflow], 24)
  expect shut.produced == flowing.produced
  reopened = run(shut, [outflow], 1)
  expect reopened.produced > shut.produced and reopened.released == shut.released
}

test "a marker is found by its number until it has gone" {
  plume = run(Plume(injector(1)), [inflow, outflow], 24)
  for marker in plume.latest.underground { expect plume.position_of(marker.number) == marker.at }
  expect plume.position_of(plume.latest.captured[0].number) is none
}
