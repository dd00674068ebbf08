// Keeps a forecast up to date with the plan, a little in each frame so that the page stays lively.
import ../rules/forecast { Forecast }
import ../rules/history { History }
import ../rules/months { Time, horizon }
import ../rules/patches
import ../rules/plan { Plan }
import ../rules/schedule { Rate }
import ../rules/well { Well }
import ./editor
import ./playback

// This is roughly twenty milliseconds' worth of `last_months_work`.
const work_per_frame = 500_000

// The latest forecast that was finished. It stays on show while the next is worked out.
pub var latest = Frozen.of(Forecast(Plan()))
pub var months_done = 0

pub live is_stale = @latest.plan != editor.current
pub live now = @latest.at(playback.time)
pub live first_arrivals = @latest.first_arrivals()
pub live never_swept = patches.find(cell => @latest.at(horizon).swept.is_swept(cell))

pub live first_affected = if editor.before_edit is some(before) {
  first_affected_time(before, editor.current)
} else {
  none
}

// Where a change of limit first tells can't be known until one of the two plans is worked out.
fn first_affected_time(before: Plan, after: Plan) -> Time? {
  if before.cut_limit == after.cut_limit {
    return plan.first_difference_in_conditions(before, after)
  }

  if @latest.plan == before { return @latest.first_difference(after) }
  if @latest.plan == after { @latest.first_difference(before) } else { none }
}

// What has stopped a well, whatever its keyframes say. Its name is the word that the page shows.
pub type Stoppage = closed | shut

// These two are at the playhead. They follow an edit at once, though the closings have to be waited
// for.
pub fn stoppage_now(of: Well) -> Stoppage? {
  if @latest.is_closed(of.id, playback.time) { return :closed }
  if of.schedule.is_shut(playback.month) { :shut } else { none }
}

pub fn rate_now(of: Well) -> Rate { @latest.rate_at(of, playback.time) }

task follow_plan {
  loop {
    await until @is_stale
    var run = copy @latest.run, wanted = copy editor.current
    run.rewind_for(wanted)
    while not work_on(edit run, wanted) {
      @months_done = run.end()
      _ = await Window.next_frame()

      // Starting over at each move of a drag would never finish, and the water wouldn't follow it.
      if wanted != editor.current and not editor.is_drafting {
        wanted = editor.current
        run.rewind_for(wanted)
      }
    }

    @latest = Frozen.of(Forecast(wanted, run))
  }
}

// Does one frame's work, and returns whether that finished the history.
fn work_on(edit run: History, wanted: Plan) -> Bool {
  var work = 0
  while work < work_per_frame and not run.is_complete() {
    run.extend(wanted)
    work += last_months_work(run)
  }

  run.is_complete()
}

// Most markers take one step a month, but one that's leaving or reaching a well takes dozens.
fn last_months_work(run: History) -> Int {
  (before, after) = (run.floods[run.end() - 1].tally(), run.floods[run.end()].tally())
  flood = run.floods[run.end()]
  traced = flood.gauges.sum(it => it.steps) + flood.accounts.sum(it => it.steps)
  carried = after.underground + flood.parcels.underground.size
  steps = carried + 40 * (after.released - before.released) + traced
  steps * (4 + run.conditions[run.end() - 1].open.size)
}
