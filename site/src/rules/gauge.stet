// Measures what one producer has pumped in the past year. Its markers are too few for that, since
// one can be years of its output. So evenly spread drops are followed back to their sources.
import ./mix { Mix }
import ./past { Past, Trace }
import ./plan { Conditions }
import ./plume { Plume }
import ./well { WellId }

// Some drops that were pumped in one month, in order round the well. `borders` is how often their
// source changes on the way round.
type Ring { traces: List<Trace>, borders: Int }

fn ring_of(take traces: List<Trace>) -> Frozen<Ring> {
  var borders = 0
  for index, it in traces {
    if it.source != traces[(index + 1) % traces.size].source { borders += 1 }
  }

  Frozen.of(Ring { traces, borders })
}

// A month in which the producer pumped. `marked` has the injectors whose markers it captured.
type Intake { month: Int, rate: Size, marked: List<WellId>, ring: Frozen<Ring> }

pub type Gauge {
  pub readonly producer: WellId,
  // The work that the latest month took.
  pub readonly steps: Int = 0,
  year: List<Intake> = [],
  // No drops are traced until the first marker arrives, so the cut stays 0 until then.
  pub readonly is_wet: Bool = false,
}
  claim @is_wet or every it in @year { it.marked.is_empty() and it.ring.traces.is_empty() }

pub fn Gauge.new(producer: WellId) -> Gauge { Gauge { producer } }

// Whether the producer has captured a marker in the past year.
pub spec fn Gauge.has_marker(self) -> Bool {
  any it in @year { it.marked.size > 0 }
}

// The rules that tie a gauge to what it was a month before.
pub spec fn Gauge.follows(self, before: Gauge, conditions: Conditions, plumes: [Plume]) -> Bool {
  is_reached = conditions.is_open(@producer) and any it in plumes { it.has_just_reached(@producer) }
  @producer == before.producer
    and @is_wet == (before.is_wet or is_reached)
    and (@has_marker() or not is_reached)
}

// The gauge a month later. The plumes and the past have already had that month.
pub fn Gauge.after(self, conditions: Conditions, plumes: [Plume], past: Past) -> Gauge {
  claim result.follows(self, conditions, plumes)

  month = past.end() - 1
  var next = Gauge {
    producer: @producer,
    year: @year.filter(it => it.month > month - 12),
    is_wet: @is_wet,
  }

  if conditions.open.first_where(it => it.id == @producer) is some(open) {
    marked = plumes.filter_map(it => if it.has_just_reached(@producer) { it.source } else { none })
    if not marked.is_empty() { next.is_wet = true }
    ring = @repeat(month - 12, past, edit next.steps)
    next.year.push(Intake { month, rate: open.rate, marked, ring })
  }

  if next.is_wet { next.refine(past) }
  next
}

// The drops of a month that's a year old, as they'd be now. That's much quicker than sampling, but
// it only works if the flow has been steady, so otherwise the ring is empty.
fn Gauge.repeat(self, month: Int, past: Past, edit steps: Int) -> Frozen<Ring> {
  if month < past.steady_since { return ring_of([]) }
  ring_of(@year[0].ring.traces.map(it => past.trace_a_year_after(it, edit steps)))
}

// Samples each month that has under two thirds of the drops it should. That may be the newest, or
// one that has come to matter more, as when a shutdown leaves it the only one in the year.
fn Gauge.refine(edit self, past: Past) {
  require @is_wet
  claim @is_wet and @producer == old @producer and @has_marker() == (old self).has_marker()

  pumped = @year.sum(it => it.rate)
  loop {
    borders = @year.map(it => it.ring.borders).max() else return
    index = @year.find_where(it => {
      it.ring.traces.size * 3 < drops_for(it.rate, pumped, borders) * 2
    }) else return

    count = drops_for(@year[index].rate, pumped, borders)
    @year[index].ring = sample(past, @producer, @year[index].month, count, edit @steps)
  }
}

// These set the trade between accuracy and time. At a steady rate, a month gets from 9 to 42 drops.
const drops_for_a_lone_month = 44.0
const most_borders = 24

// Each border is somewhere between two drops, so the error grows with the root of their number. The
// power of 2/3 shares drops among unequal months so that the year's error is least.
fn drops_for(rate: Size, pumped: Int, borders: Int) -> Int {
  detail = F64(1 + min(borders, most_borders)).sqrt()
  weight = (F64(rate) / F64(pumped)).pow(2.0 / 3.0)
  (drops_for_a_lone_month * detail * weight).ceil().to_int_clamped()
}

const golden_share = (5.0.sqrt() - 1.0) / 2.0

// Each drop has its own sector round the well, and in a year visits twelve even places in it. The
// sectors are out of step with each other, or a symmetric pattern's water could slip between them.
// No drop is due east, where a row of wells has a line of still oil that has no width.
fn sample(past: Past, producer: WellId, month: Int, count: Int, edit steps: Int) -> Frozen<Ring> {
  inlet = past.inlet(producer, month)
  ring_of(List.filled_by(count, sector => {
    place = ((F64(month * 5 % 12) + 0.5) / 12.0 + F64(sector) * 2.0.sqrt()).floor_mod(1.0)
    part = (F64(month % 12 * count + sector + 1) * golden_share).floor_mod(1.0)
    past.trace(inlet.drop(part, (F64(sector) + place) / F64(count)), edit steps)
  }))
}

pub fn Gauge.mix(self) -> Mix {
  claim if not @is_wet { result.water.sum() == 0 }
  claim if @has_marker() { result.water.sum() > 0 }

  var mix = Mix()
  for index, intake in @year {
    traces = intake.ring.traces
    for it in traces { mix.add(it.source, intake.rate * 1_000_000 / traces.size) }

    // A marker shows that some water came, even if it was too little for any drop to find.
    for done, source in intake.marked {
      invariant mix.water.sum() >= @year[..index].sum(it => it.marked.size) + done

      mix.add(source, 1)
    }
  }

  mix
}
