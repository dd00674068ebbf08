// Lemmas about `captures`.
part of link

// A marker is captured at most once, by these two producers together.
pub proof fn captured_once(
  run: History,
  time: Time,
  source: WellId,
  one: WellId,
  other: WellId,
  number: Int,
) {
  require time <= run.end() and source.role == :injector

  spec now = run.floods[time].plumes[source.number - 1]
  spec here = times_captured(run.floods[..=time], source, one, number)
  spec there = times_captured(run.floods[..=time], source, other, number)
  claim now.released >= 0
    and now.has_room_for(number, if one == other { here } else { here + there })

  if time > 0 {
    captured_once(run, time - 1, source, one, other, number)
    prove now.follows(run.floods[time - 1].plumes[source.number - 1], run.conditions[time - 1])
    one_more_month(run.floods, time, source, one, number)
    one_more_month(run.floods, time, source, other, number)
    shared_out(now.latest.captured, one, other, number)
  }
}

pub spec fn times_captured(
  floods: [Frozen<Flood>],
  source: WellId,
  producer: WellId,
  number: Int,
) -> Int {
  require floods.size <= months.horizon + 1

  captures_in(floods, source, producer).count(it => it.number == number)
}

spec fn taken(captured: [Capture], producer: WellId, number: Int) -> Int {
  captured.count(it => it.producer == producer and it.number == number)
}

proof fn one_more_month(
  floods: [Frozen<Flood>],
  time: Time,
  source: WellId,
  producer: WellId,
  number: Int,
) {
  require time < floods.size and source.role == :injector
  claim times_captured(floods[..=time], source, producer, number)
    == times_captured(floods[..time], source, producer, number)
      + taken(floods[time].plumes[source.number - 1].latest.captured, producer, number)
}

proof fn shared_out(captured: [Capture], one: WellId, other: WellId, number: Int) {
  claim taken(captured, one, number)
      + (if one == other { 0 } else { taken(captured, other, number) })
    <= captured.count(it => it.number == number)
}

// What's captured by some time depends on no later flood.
pub proof fn captures_by(floods: [Frozen<Flood>], source: WellId, producer: WellId, time: Time) {
  require time < floods.size <= months.horizon + 1
  claim captures_in(floods, source, producer).filter(it => it.time <= time)
    == captures_in(floods[..=time], source, producer)

  if time < floods.size - 1 {
    captures_by(floods[..floods.size - 1], source, producer, time)
  }
}
