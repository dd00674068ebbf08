// A plan is everything that the engineer decides: the rock, the wells, their schedules and the
// water-cut limit.
import json { Json }
import ./field { Rock, Site }
import ./months { Month, Time, horizon }
import ./schedule { Rate, Schedule }
import ./well { Role, Well, WellId }

// Wells that were closer than this many meters would hide each other on the plan.
pub const spacing = 60

pub type Refusal = too_close(WellId) | too_many(Role)

pub const min_cut_limit = 50
pub const max_cut_limit = 99

// A producer closes for good once its water cut comes to this percentage.
pub type CutLimit = Int where min_cut_limit <= it <= max_cut_limit

pub type Plan {
  pub rock: Rock = Rock {},
  pub readonly wells: List<Well> = [],
  pub cut_limit: CutLimit? = none,
}
  // allow(slow-guard): There are only 20 ids, so a longer list fails by its 21st well.
  claim every later in 0..@wells.size {
    every earlier in 0..later {
      @wells[earlier].id != @wells[later].id and are_apart(@wells[earlier].site, @wells[later].site)
    }
  }

pub Plan is Json

fn are_apart(one: Site, other: Site) -> Bool { one.distance_squared(other) >= spacing * spacing }

pub fn Plan.new() -> Plan { Plan {} }

pub fn Plan.find(self, id: WellId) -> Well? { @wells.first_where(it => it.id == id) }

// Whether all but the wells is the same in both.
pub spec fn Plan.has_settings_of(self, other: Plan) -> Bool {
  @rock == other.rock and @cut_limit == other.cut_limit
}

// The wells of one role, in the order of their numbers.
pub fn Plan.with_role(self, role: Role) -> List<Well> {
  @wells.filter(it => it.id.role == role).sorted_by(it => it.id.number)
}

// The new well gets the lowest number that's free.
pub fn Plan.add(edit self, role: Role, site: Site, take track: Schedule) -> WellId {
  claim if fails {
    identical(self, old self)
  } else {
    result.role == role
      and @has_settings_of(old self)
      and @wells == old @wells + [Well { id: result, site, schedule: track }]
  }

  if @crowding(site, none) is some(other) { fail Refusal.too_close(other) }
  for number in 1..=role.limit {
    id = WellId { role, number }
    if @wells.any(it => it.id == id) { continue }
    @wells.push(Well { id, site, schedule: track })
    return id
  }

  fail Refusal.too_many(role)
}

pub fn Plan.move(edit self, id: WellId, site: Site) {
  claim fails == any it in old @wells { it.id != id and not are_apart(it.site, site) }
  claim @has_settings_of(old self) and @wells.size == (old @wells).size
  claim every index, it in old @wells {
    @wells[index] == if succeeds and it.id == id { Well { ..it, site } } else { it }
  }

  if @crowding(site, id) is some(other) { fail Refusal.too_close(other) }
  if @wells.find_where(it => it.id == id) is some(index) { @wells[index].site = site }
}

pub fn Plan.reschedule(edit self, id: WellId, change: fn(edit Schedule)) {
  claim @differs_only_in_schedule(old self, id)

  if @wells.find_where(it => it.id == id) is some(index) { change(edit @wells[index].schedule) }
}

pub spec fn Plan.differs_only_in_schedule(self, before: Plan, id: WellId) -> Bool {
  @has_settings_of(before)
    and @wells.size == before.wells.size
    and every index, it in before.wells {
      @wells[index]
        == if it.id == id { Well { ..it, schedule: @wells[index].schedule } } else { it }
    }
}

pub fn Plan.hold(edit self, id: WellId, from: Month, rate: Rate) {
  claim @is_held(old self, id, from, rate)

  @reschedule(id, it => it.hold(from, rate))
}

// Whether that well is now held at that rate, and nothing else has changed.
pub spec fn Plan.is_held(self, before: Plan, id: WellId, from: Month, rate: Rate) -> Bool {
  @differs_only_in_schedule(before, id) and every index, it in before.wells {
    it.id != id or @wells[index].schedule.is_held(it.schedule, from, rate)
  }
}

pub fn Plan.remove(edit self, id: WellId) {
  claim @has_settings_of(old self) and @wells == (old @wells).filter(it => it.id != id)

  @wells.retain(it => it.id != id)
}

// A site that's well clear of the other wells, for someone who can't point at one.
pub fn Plan.roomiest_site(self) -> Site {
  sites = List.filled_by(45, index => Site { x: 200 + index % 9 * 200, y: 200 + index / 9 * 200 })
  sites.max_by(site => @wells.map(it => it.site.distance_squared(site)).min() else 0) else sites[0]
}

// Finds a well that's too close to the site, apart from the one that's being moved there.
fn Plan.crowding(self, site: Site, moved: WellId?) -> WellId? {
  @wells.first_where(it => it.id != moved and not are_apart(it.site, site))?.id
}

pub data OpenWell { id: WellId, site: Site, rate: Rate } where rate > 0

// All that the water is told about one month. It never sees the schedules, so it can't look ahead.
pub data Conditions { rock: Rock, open: List<OpenWell> }

pub fn Conditions.is_open(self, id: WellId) -> Bool { @open.any(it => it.id == id) }

pub spec fn Conditions.rate_of(self, id: WellId) -> Int {
  @open.first_where(it => it.id == id)?.rate else 0
}

// The same month, with those wells shut.
pub fn Conditions.without(self, closed: [WellId]) -> Conditions {
  claim result.rock == @rock
  claim every id: WellId { result.is_open(id) == (@is_open(id) and not closed.has(id)) }
  claim every id: WellId {
    result.rate_of(id) == if closed.has(id) { 0 } else { @rate_of(id) }
  }

  Conditions { rock: @rock, open: @open.filter(it => not closed.has(it.id)) }
}

// What the schedules ask for, whatever has closed.
pub fn Plan.conditions_in(self, month: Month) -> Conditions {
  claim result.rock == @rock
  claim every it in @wells { result.rate_of(it.id) == it.schedule.rate_in(month) }
  claim every open in result.open {
    any it in @wells { it.id == open.id and it.site == open.site }
  }

  claim every it in @wells { result.is_open(it.id) == (it.schedule.rate_in(month) > 0) }
  claim every it in @wells {
    if it.schedule.is_shut(month) { not result.is_open(it.id) }
  }

  Conditions { rock: @rock, open: @wells.filter_map(it => if_open(it, month)) }
}

pub fn if_open(candidate: Well, month: Month) -> OpenWell? {
  rate = candidate.schedule.rate_in(month)
  if rate == 0 { none } else { OpenWell { id: candidate.id, site: candidate.site, rate } }
}

// The first month in which the plans ask for other conditions. This ignores their limits, which
// `Forecast.first_difference` doesn't.
pub fn first_difference_in_conditions(one: Plan, other: Plan) -> Month? {
  claim every month in 0..(result else horizon) {
    one.conditions_in(month) == other.conditions_in(month)
  }

  claim if result is some(month) { one.conditions_in(month) != other.conditions_in(month) }

  for month in 0..horizon {
    if one.conditions_in(month) != other.conditions_in(month) { return month }
  }

  none
}

// The plans differ in nothing but their rates from that time on.
pub spec fn are_alike_until(plan: Plan, edited: Plan, time: Time) -> Bool {
  plan.has_settings_of(edited)
    and every month in 0..time { flow_alike(plan.wells, edited.wells, month) }
}

// The same wells are in the same places, and have the same rates in that month.
pub spec fn flow_alike(wells: [Well], others: [Well], month: Month) -> Bool {
  wells.size == others.size and every index, it in wells {
    other = others[index]
    it.id == other.id
      and it.site == other.site
      and it.schedule.rate_in(month) == other.schedule.rate_in(month)
  }
}
