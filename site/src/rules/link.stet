// A history's captures, sorted out by their injector and their producer.
import ./flood { Flood }
import ./history { History }
import ./months { Time }
import ./plume { Capture, Plume }
import ./well { WellId }

part proofs/link

// A marker's number, and the end of the month in which it was captured.
pub data TimedCapture { number: Int, time: Time }

// The markers that went from one injector to one producer, in the order of their capture.
pub type Link {
  pub readonly source: WellId,
  pub readonly producer: WellId,
  pub readonly captures: List<TimedCapture>,
} where captures.size > 0
  claim is_in_order(@captures)

spec fn is_in_order(captures: [TimedCapture]) -> Bool {
  every later in 0..captures.size {
    every earlier in 0..later { captures[earlier].time <= captures[later].time }
  }
}

pub fn Link.first_time(self) -> Time {
  claim any it in @captures { it.time == result }
  claim every it in @captures { result <= it.time }

  @captures[0].time
}

pub fn Link.markers_by(self, time: Int) -> Size {
  claim result == @captures.count(it => it.time <= time)

  @captures.partition_point(it => it.time <= time)
}

// The links hold each capture once, under its own source and producer, and hold nothing else.
pub spec fn are_links_of(links: [Link], run: History) -> Bool {
  are_true = every it in links {
    it.captures == captures_in(run.floods, it.source, it.producer)
  }

  are_complete = every source: WellId {
    every producer: WellId {
      captures_in(run.floods, source, producer).size == 0
        or any it in links { it.source == source and it.producer == producer }
    }
  }

  are_in_order = every later in 0..links.size {
    every earlier in 0..later { comes_before(links[earlier], links[later]) }
  }

  are_true and are_complete and are_in_order
}

spec fn comes_before(one: Link, other: Link) -> Bool {
  one.source.number < other.source.number
    or (one.source == other.source and one.producer.number < other.producer.number)
}

// Every marker of one injector that a producer captured in these floods, from the start on.
pub spec fn captures_in(
  floods: [Frozen<Flood>],
  source: WellId,
  producer: WellId,
) -> [TimedCapture] {
  require floods.size <= months.horizon + 1
  claim every it in result { it.time < floods.size }
  claim is_in_order(result)
  claim if result.size > 0 { source.role == :injector and producer.role == :producer }

  if floods.size == 0 or source.role != :injector { return [] }
  time = floods.size - 1
  captures_in(floods[..time], source, producer)
    + captures_among(floods[time].plumes[source.number - 1].latest.captured, producer, time)
}

spec fn captures_among(captured: [Capture], producer: WellId, time: Time) -> [TimedCapture] {
  captured.filter(it => it.producer == producer).map(it => TimedCapture { number: it.number, time })
}

// The captures from each source to each producer.
type Routes = Map<(WellId, WellId), List<TimedCapture>>

spec fn filed(routes: Routes, source: WellId, producer: WellId) -> [TimedCapture] {
  if routes.get((source, producer)) is some(captures) { captures } else { [] }
}

pub fn links_in(run: History) -> List<Link> {
  claim are_links_of(result, run)

  var routes = Routes()
  for time, moment in run.floods {
    invariant every source: WellId {
      every producer: WellId {
        filed(routes, source, producer) == captures_in(run.floods[..time], source, producer)
      }
    }

    for index, it in moment.plumes {
      invariant every source: WellId {
        every producer: WellId {
          is_done = source.role == :injector and source.number <= index
          filed(routes, source, producer)
            == captures_in(run.floods[..if is_done { time + 1 } else { time }], source, producer)
        }
      }

      file_captures(edit routes, it, time)
    }
  }

  links = routes.map((route, captures) => Link { source: route.0, producer: route.1, captures })
  prove every it in links {
    it.source.role == :injector and it.producer.role == :producer
  }

  links.sorted_by(it => (it.source.number, it.producer.number))
}

fn file_captures(edit routes: Routes, plume: Plume, time: Time) {
  claim has_filed(routes, old routes, plume.source, plume.latest.captured, time)

  for index, capture in plume.latest.captured {
    invariant has_filed(routes, old routes, plume.source, plume.latest.captured[..index], time)

    timed = TimedCapture { number: capture.number, time }
    routes.get_or_insert((plume.source, capture.producer), []).push(timed)
  }
}

spec fn has_filed(
  routes: Routes,
  before: Routes,
  from: WellId,
  captured: [Capture],
  time: Time,
) -> Bool {
  every source: WellId {
    every producer: WellId {
      filed(routes, source, producer)
        == filed(before, source, producer)
          + if source == from { captures_among(captured, producer, time) } else { [] }
    }
  }
}
