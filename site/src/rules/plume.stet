// A plume is all the markers of one injector. No marker ever moves to another plume, which is how
// it keeps its source.
import ./current { Current }
import ./field { Point, Rock, Site }
import ./months { Time }
import ./plan { Conditions, OpenWell }
import ./sampling
import ./sweep { Sweep, Visit }
import ./volume { Amount }
import ./well { WellId }

// In whole cubic meters.
pub fn marker_volume(rock: Rock) -> Int {
  claim 50 <= result <= 20_000

  rock.movable_under(sampling.marker_area)
}

// A plume's markers are numbered from 0, in the order of their release.
pub data Marker { number: Int, at: Point }

pub data Capture { number: Int, producer: WellId }

// What one month did to a plume. The markers that were underground when it began, and those that
// it released, are each in one of the three lists.
pub data Outcome {
  underground: List<Marker> = [],
  captured: List<Capture> = [],
  escaped: List<Int> = [],
}

// How many times the marker with this number is listed.
pub spec fn Outcome.listings(self, number: Int) -> Int {
  @underground.count(it => it.number == number)
    + @captured.count(it => it.number == number)
    + @escaped.count(it => it == number)
}

// Each marker that's underground is in a swept cell.
pub spec fn Outcome.lies_in(self, swept: Sweep) -> Bool {
  every it in @underground { swept.is_swept(sweep.cell_at(it.at)) }
}

pub type Plume {
  pub readonly source: WellId,
  pub readonly latest: Outcome = Outcome {},
  pub readonly released: Int = 0,
  pub readonly produced: Int = 0,
  pub readonly beyond: Int = 0,
  // The water that has gone in since the last marker.
  unmarked: Amount = 0,
}
  // Every marker is underground, produced or beyond the boundary.
  claim @released == @latest.underground.size + @produced + @beyond
  claim every it in @latest.captured { it.producer.role == :producer }

pub fn Plume.new(source: WellId) -> Plume { Plume { source } }

// The rules that tie a plume to what it was a month before.
pub spec fn Plume.follows(self, before: Plume, conditions: Conditions) -> Bool {
  releases_only_if_open = conditions.is_open(@source) or @released == before.released
  is_captured_only_by_open = every it in @latest.captured {
    it.producer.role == :producer and conditions.is_open(it.producer)
  }

  keeps_each_marker = every number: Int {
    @latest.listings(number)
      == before.latest.underground.count(it => it.number == number)
        + if before.released <= number < @released { 1 } else { 0 }
  }

  @source == before.source
    and @released >= before.released
    and releases_only_if_open
    and @keeps_pace(before, conditions)
    and is_captured_only_by_open
    and keeps_each_marker
    and @produced == before.produced + @latest.captured.size
    and @beyond == before.beyond + @latest.escaped.size
}

// Whether the marker with this number can have been captured so many times.
pub spec fn Plume.has_room_for(self, number: Int, captures: Int) -> Bool {
  captures + @latest.underground.count(it => it.number == number)
    <= if 0 <= number < @released { 1 } else { 0 }
}

// All the water that has gone in, in sixteenths of a cubic meter, if a marker is `volume` m³.
pub spec fn Plume.injected(self, volume: Int) -> Int { @released * volume * 16 + Int(@unmarked) }

// Each whole marker's worth of that water has had its marker.
pub spec fn Plume.is_marked(self, volume: Int) -> Bool { Int(@unmarked) < volume * 16 }

// The month's water has all gone in, and has had its markers.
pub spec fn Plume.keeps_pace(self, before: Plume, conditions: Conditions) -> Bool {
  volume = marker_volume(conditions.rock)
  @injected(volume) == before.injected(volume) + conditions.rate_of(@source) * 487
    and (@is_marked(volume) or not before.is_marked(volume))
}

// The plume a month later, at `time`.
pub fn Plume.after(self, conditions: Conditions, time: Time, edit swept: Sweep) -> Plume {
  claim result.follows(self, conditions)
  claim swept.grows_from(old swept, time) and (time == 0 or result.latest.lies_in(swept))

  var departures = @latest.underground.map(it => Departure { marker: it, time_left: 1.0 })
  var released = @released, unmarked: Amount = @unmarked
  if conditions.open.first_where(it => it.id == @source) is some(open) {
    fresh = release(open, conditions.rock, @released, edit unmarked)
    released += fresh.size
    departures.append(fresh)
  }

  latest = travel(departures, conditions, edit swept, Visit { source: u8(@source.number), time })
  produced = @produced + latest.captured.size
  beyond = @beyond + latest.escaped.size
  Plume { source: @source, latest, released, produced, beyond, unmarked }
}

// A marker, and the share of the month for which it travels.
type Departure { marker: Marker, time_left: F64 }

fn release(open: OpenWell, rock: Rock, first: Int, edit unmarked: Amount) -> List<Departure> {
  spec water = Int(old unmarked) + open.rate * 487
  claim result.size * marker_volume(rock) * 16 + Int(unmarked) == water
  claim Int(unmarked) < marker_volume(rock) * 16
  claim every number: Int {
    result.count(it => it.marker.number == number)
      == if first <= number < first + result.size { 1 } else { 0 }
  }

  injected = volume.of_a_month(open.rate)
  dose = volume.from_cubic_meters(marker_volume(rock))
  unmarked += injected
  var fresh = List<Departure>()
  while unmarked >= dose {
    // Water only goes from `unmarked` into markers, a dose at a time.
    invariant Int(fresh.size * dose + unmarked) == water

    unmarked -= dose
    marker = Marker { number: first + fresh.size, at: outlet(open.site, first + fresh.size) }

    // It travels for as long as it takes to inject the water that follows it.
    fresh.push(Departure { marker, time_left: F64(unmarked) / F64(injected) })
  }

  fresh
}

fn travel(
  departures: [Departure],
  conditions: Conditions,
  edit swept: Sweep,
  visit: Visit,
) -> Outcome {
  claim result.accounts_for(departures, conditions)
  claim swept.grows_from(old swept, visit.time) and (visit.time == 0 or result.lies_in(swept))

  flow = Current(conditions)
  var outcome = Outcome {}
  for index, departure in departures {
    invariant outcome.accounts_for(departures[..index], conditions)

    number = departure.marker.number
    match flow.carry(departure.marker.at, departure.time_left, edit swept, visit) {
      :underground(at) => outcome.underground.push(Marker { number, at })
      :produced(producer) => outcome.captured.push(Capture { number, producer })
      :beyond => outcome.escaped.push(number)
    }
  }

  outcome
}

spec fn Outcome.accounts_for(self, departures: [Departure], conditions: Conditions) -> Bool {
  @underground.size + @captured.size + @escaped.size == departures.size
    and (every number: Int {
      @listings(number) == departures.count(it => it.marker.number == number)
    })
    and (every it in @captured {
      it.producer.role == :producer and conditions.is_open(it.producer)
    })
}

fn outlet(site: Site, number: Int) -> Point {
  angle = sampling.marker_angle(number)
  site.point() + Point { x: angle.cos(), y: angle.sin() } * current.wellbore
}

// Whether the producer captured any of these markers in the latest month.
pub fn Plume.has_just_reached(self, producer: WellId) -> Bool {
  @latest.captured.any(it => it.producer == producer)
}

// Where a marker is, if it's underground.
pub fn Plume.position_of(self, number: Int) -> Point? {
  markers = @latest.underground
  found = try markers.get(markers.partition_point(it => it.number < number))
  if found.number == number { found.at } else { none }
}
