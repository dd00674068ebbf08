// A water gauge watches one producer for water. It says whose has arrived, and how much of the past
// year's pumping it was, which is the water cut. It forgets a month once that's a year old.
import ./inlet { Inlet }
import ./mix { Mix }
import ./past { Past }
import ./plan { Conditions }
import ./plume { Plume }
import ./sampling { Purpose }
import ./scouts
import ./tracing { Trace }
import ./well { WellId }

// Some drops that were pumped in one month, in order round the well. `borders` is how often their
// source changes on the way round.
type Ring { traces: List<Trace>, borders: Int }

fn ring_of(take traces: List<Trace>) -> Frozen<Ring> {
  var borders = 0
  for index, it in traces {
    if it.source() != traces[(index + 1) % traces.size].source() { borders += 1 }
  }

  Frozen.of(Ring { traces, borders })
}

// A month in which the producer pumped. `seen` has the injectors that arrived in it, and those
// whose markers it captured.
type Intake { month: Int, rate: Size, seen: List<WellId> = [], ring: Frozen<Ring> }

pub type WaterGauge {
  pub readonly producer: WellId,
  // The work that the latest month took.
  pub readonly steps: Int = 0,
  year: List<Intake> = [],
  // The injectors whose water has arrived. Until there's one, only scouts are traced.
  pub readonly sources: List<WellId> = [],
}
  claim every it in @sources { it.role == :injector }
  claim every intake in @year {
    every it in intake.seen { @sources.has(it) }
  }

pub fn WaterGauge.new(producer: WellId) -> WaterGauge { WaterGauge { producer } }

pub fn WaterGauge.is_wet(self) -> Bool { not @sources.is_empty() }

// Whether that injector arrived, or sent a marker, in the past year.
pub spec fn WaterGauge.has_seen(self, source: WellId) -> Bool {
  any it in @year { it.seen.has(source) }
}

// The rules that tie a gauge to what it was a month before.
pub spec fn WaterGauge.follows(
  self,
  before: WaterGauge,
  conditions: Conditions,
  plumes: [Plume],
) -> Bool {
  is_open = conditions.is_open(@producer)
  @grows_from(before) and (is_open or @sources == before.sources) and every it in plumes {
    if is_open and it.has_just_reached(@producer) { @sources.has(it.source) }
  }
}

// It has lost no source, and has seen each new one.
pub spec fn WaterGauge.grows_from(self, before: WaterGauge) -> Bool {
  @producer == before.producer
    and (every it in before.sources { @sources.has(it) })
    and (every it in @sources { before.sources.has(it) or @has_seen(it) })
}

// The gauge a month later. The plumes and the past have already had that month.
pub fn WaterGauge.after(self, conditions: Conditions, plumes: [Plume], past: Past) -> WaterGauge {
  require every it in plumes { it.source.role == :injector }
  claim result.follows(self, conditions, plumes)

  month = past.end() - 1
  var next = WaterGauge { ..self, steps: 0, year: @year.filter(it => it.month > month - 12) }
  open = conditions.open.first_where(it => it.id == @producer) else {
    next.refine(past)
    return next
  }

  ring = @repeat(month - 12, past, edit next.steps)
  next.year.push(Intake { month, rate: open.rate, ring })

  // A wet producer's own drops may be as many as its scouts, and then they do the looking.
  count = sampling.scouts_each(conditions.open.count(it => it.id.role == :producer))
  has_enough = @is_wet() and purpose_in(past).drops(open.rate, next.pumped()) >= count
  found = if has_enough {
    []
  } else {
    scouts.search(past, @producer, count, @sources, edit next.steps)
  }

  next.see(plumes.filter_map(it => {
    if it.has_just_reached(@producer) or found.has(it.source) { it.source } else { none }
  }))

  next.refine(past)
  next.see(past.injectors().filter(it => not next.sources.has(it) and next.has_traced(it)))
  next
}

fn WaterGauge.pumped(self) -> Int { @year.sum(it => it.rate) }

fn WaterGauge.has_traced(self, source: WellId) -> Bool {
  @year.any(intake => intake.ring.traces.any(it => it.source() == source))
}

// Records that those injectors' water was there in the latest month.
fn WaterGauge.see(edit self, injectors: [WellId]) {
  require @year.size > 0
  require every it in injectors { it.role == :injector }

  @sources += injectors.filter(it => not @sources.has(it))
  @year[@year.size - 1].seen.extend(injectors)
}

// The drops of a month that's a year old, as they'd be now. That's much quicker than sampling, but
// it only works if the flow has been steady, and can't vouch for new water. Otherwise the ring is
// empty.
fn WaterGauge.repeat(self, month: Int, past: Past, edit steps: Int) -> Frozen<Ring> {
  if month < past.steady_since { return ring_of([]) }
  traces = @year[0].ring.traces.map(it => it.a_year_later(past, edit steps))
  ring_of(if traces.all(it => it.new_source(@sources) is none) { traces } else { [] })
}

// Samples each month that has under two thirds of the drops it should. That may be the newest, or
// one that has come to matter more, as when a shutdown leaves it the only one in the year.
fn WaterGauge.refine(edit self, past: Past) {
  claim @sources == old @sources and @producer == old @producer and @year.size == (old @year).size
  claim every index, it in @year { it.seen == (old @year)[index].seen }

  if not @is_wet() { return }
  (purpose, pumped) = (purpose_in(past), @pumped())
  loop {
    borders = @year.map(it => it.ring.borders).max() else return
    index = @year.find_where(it => {
      it.ring.traces.size * 3 < purpose.drops(it.rate, pumped, borders: borders) * 2
    }) else return

    count = purpose.drops(@year[index].rate, pumped, borders: borders)
    @year[index].ring = sample(past, @producer, @year[index].month, count, @sources, edit @steps)
  }
}

fn purpose_in(past: Past) -> Purpose {
  if past.is_steady() { :steady_cut } else { :changing_cut }
}

fn sample(
  past: Past,
  producer: WellId,
  month: Int,
  count: Int,
  known: [WellId],
  edit steps: Int,
) -> Frozen<Ring> {
  inlet = Inlet(past, producer, month)
  spots = sampling.cut_spots(count, month)
  ring_of(spots.map(it => inlet.trace_for_new_water(it, known, past, edit steps)))
}

pub fn WaterGauge.mix(self) -> Mix {
  claim every index, amount in result.water {
    amount == 0 or @sources.has(well.injector(index + 1))
  }

  claim every it in @sources {
    if @has_seen(it) { result.water[it.number - 1] > 0 }
  }

  var mix = Mix()
  for index, intake in @year {
    // Water that's first found during a shutdown doesn't count until the well pumps again.
    traces = intake.ring.traces
    for it in traces {
      source = if it.new_source(@sources) is none { it.source() } else { none }
      mix.add(source, intake.rate * 1_000_000 / traces.size)
    }

    // A marker or a scout shows that some water came, even if too little for these drops to find.
    for done, source in intake.seen {
      invariant every earlier in @year[..index] { has_some_of(mix, earlier.seen) }
      invariant has_some_of(mix, intake.seen[..done])

      mix.add(source, 1)
    }
  }

  mix
}

spec fn has_some_of(mix: Mix, injectors: [WellId]) -> Bool {
  every it in injectors { it.role == :injector and mix.water[it.number - 1] > 0 }
}
