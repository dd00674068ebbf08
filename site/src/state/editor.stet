// The plan that's being edited, its undo history, and the well that's selected.
import storage
import extra/undo
import widgets/dialog
import widgets/toasts
import ../rules/examples { Example }
import ../rules/moves { Piece }
import ../rules/plan { Plan, Refusal }
import ../rules/schedule { Schedule }
import ../rules/well { WellId }

live saved = storage.slot("plan", Example.phased.plan(), on.outside_change: adopt_saved())

// This is apart from `saved` so that the page still works in a browser that won't save.
pub var kept = @saved.value

// No step is ever forgotten, since one may be the only copy of a plan that was replaced.
var steps = undo.History<Plan>.new(max_steps: Size.max_items())

// What a drag would make of the plan if it ended now. Any other edit abandons it.
var draft: Plan? = none

// The plan before the latest edit, undo or redo. It's none if the whole plan has been replaced.
var previous: Plan? = none

pub var selection: WellId? = none

pub live current = @draft else @kept
pub live is_drafting = @draft is not none
pub live selected = @current.wells.first_where(it => it.id == @selection)
pub live can_undo = @steps.can_undo()
pub live can_redo = @steps.can_redo()

// The plan that the latest edit began from, even if that's a drag that hasn't ended.
pub live before_edit: Plan? = if @is_drafting { @kept } else { @previous }

task report_unreadable {
  if @saved.is_unreadable {
    toasts.show(
      "The saved plan couldn't be read, so this is an example.",
      kind: :error,
      duration: 0s,
    )
  }
}

pub fn select(id: WellId?) { @selection = id }

// Makes one step that can be undone, or else tells the person why it can't.
pub fn change(make_change: fn(edit Plan) fails Refusal) {
  @draft = none
  var next = @kept
  make_change(edit next) catch refusal {
    toasts.show(explain(refusal))
    return
  }

  keep(next)
}

fn explain(refusal: Refusal) -> Text {
  match refusal {
    :too_close(other) => "That's too close to {other.name()}. Keep wells {plan.spacing} m apart."
    :too_many(role) => "A plan has room for {role.limit} {role.name}s."
  }
}

fn keep(take next: Plan) {
  @draft = none
  if next == @kept { return }
  @steps.record(@kept)
  show(next)
}

fn show(take next: Plan) {
  @draft = none
  if has_missed_a_save() {
    adopt_saved()
    return toasts.show("Another tab had changed the plan, so this is now its version. Try again.")
  }

  @saved.set(next)
  @previous = replace(edit @kept, next)
}

// A tab that the browser has frozen isn't told what the others save meanwhile.
fn has_missed_a_save() -> Bool {
  known = copy @saved.found
  @saved.read_again()
  @saved.found is not none and @saved.found != known
}

// Another tab has changed the plan. Undoing a step of ours would now erase its work.
fn adopt_saved() {
  // If the saved plan has been erased or can't be read, ours may be the last copy.
  @kept = @saved.found else return
  @draft = none
  @previous = none
  @steps.clear()
}

// The browser keeps just one plan, so this asks first if the one that would go isn't an example.
pub action replace_with(next: Plan) {
  queue if running

  if next != @kept and not Example.all.any(it => it.plan() == @kept) {
    warning = "Undo can bring it back until this tab is closed or reloaded, "
      + "or the plan is edited in another tab. To keep it, cancel and download it first."
    if not await dialog.confirm("Replace your plan?", detail: warning, accept: "Replace") { return }
  }

  keep(next)
  @previous = none
  @selection = none
}

pub fn reschedule(id: WellId, make_change: fn(edit Schedule)) {
  change(it => it.reschedule(id, track => make_change(edit track)))
}

pub fn delete(id: WellId, piece: Piece) { change(it => moves.delete(edit it, id, piece)) }

pub fn undo_step() {
  var next = @kept
  if @steps.undo(edit next) { show(next) }
}

pub fn redo_step() {
  var next = @kept
  if @steps.redo(edit next) { show(next) }
}

pub fn begin_draft() { @draft = @kept }

// Each try starts from the plan as it was before the drag. If it's refused, the last one stands.
pub fn redraft(make_change: fn(edit Plan) fails Refusal) {
  if @draft is none { return }
  var next = @kept
  make_change(edit next) catch _ { return }
  @draft = next
}

pub fn keep_draft() { keep(@draft else return) }

pub fn drop_draft() { @draft = none }
