// Fields to start a discussion from.
import ./field { Site }
import ./months { Month }
import ./plan { Plan }
import ./schedule { Keyframe, Rate, Schedule, Shutdown }
import ./well { Role }

pub table Example | title: Str             | summary: Str {
  phased          | "Phased development"   | "Ramps, two shutdowns and a late injector"
  five_spot       | "Five-spot"            | "Four injectors round one producer"
  line_drive      | "Staggered line drive" | "A row of injectors facing a row of producers"
  shut_in         | "Shut-in producer"     | "Water flows past a shut well to the next"
  pair            | "Textbook pair"        | "One injector and one producer at equal rates"
  blank           | "Empty field"          | "Start from nothing"
}

pub fn Example.plan(self) -> Plan {
  match self {
    :phased => phased()
    :five_spot => plan_of([
      (:injector, 620, 220, steady(130)), (:injector, 1380, 220, steady(130)),
      (:injector, 620, 980, steady(130)), (:injector, 1380, 980, steady(130)),
      (:producer, 1000, 600, steady(520)),
    ])
    :line_drive => plan_of([
      (:injector, 400, 880, steady(140)), (:injector, 800, 880, steady(140)),
      (:injector, 1200, 880, steady(140)), (:injector, 1600, 880, steady(140)),
      (:producer, 600, 260, steady(190)), (:producer, 1000, 260, steady(180)),
      (:producer, 1400, 260, steady(190)),
    ])
    :shut_in => plan_of([
      (:injector, 550, 600, steady(400)),
      (:producer, 1000, 480, shut(steady(260), 72, 156)),
      (
        :producer,
        1350,
        760,
        keyed(steady(140), Keyframe { month: 72, rate: 400, approach: :step }),
      ),
    ])
    :pair => plan_of([(:injector, 700, 600, steady(300)), (:producer, 1300, 600, steady(300))])
    :blank => Plan()
  }
}

fn phased() -> Plan {
  plan_of([
    (:injector, 430, 400, keyed(steady(130), Keyframe { month: 48, rate: 300 })),
    (:injector, 1000, 830, shut(steady(290), 150, 174)),
    (
      :injector,
      1530,
      380,
      keyed(Schedule.steady(160, from: 24), Keyframe { month: 84, rate: 340 }),
    ),
    (:producer, 960, 330, keyed(steady(330), Keyframe { month: 168, rate: 180, approach: :step })),
    (:producer, 440, 920, shut(steady(270), 60, 84)),
    (
      :producer,
      1640,
      940,
      keyed(Schedule.steady(120, from: 36), Keyframe { month: 192, rate: 380 }),
    ),
  ])
}

fn steady(rate: Rate) -> Schedule { Schedule.steady(rate) }

fn keyed(take track: Schedule, keyframe: Keyframe) -> Schedule {
  track.set_keyframe(keyframe)
  track
}

fn shut(take track: Schedule, from: Month, to: Month) -> Schedule {
  track.add_shutdown(Shutdown { from, to })
  track
}

fn plan_of(wells: [(Role, Int, Int, Schedule)]) -> Plan {
  var example = Plan()
  for (role, x, y, track) in wells {
    _ = example.add(role, Site { x, y }, track) catch _ { panic("an example's wells don't fit") }
  }

  example
}

expect Example.all.map(it => it.plan().wells.size) == [6, 5, 7, 3, 2, 0]
