// The bay that's on the page, and the figures that follow from it.
import extra/undo { History }
import widgets/toasts
import ./bay { Refusal }
import ./budget { Budget }
import ./examples { Example }
import ./groups { Node }
import ./layout { Layout }
import ./support { Support }
import ./work { Work }

var kept = Work { bay: Example.herring_bay.load() }
var history = History<Work>.new(max_steps: 200)

// What a drag would do if it ended now.
var trial: Work? = none

// This goes up whenever the bay is changed for good.
pub var version = 0

live shown = @trial else @kept

pub live bay = @shown.bay
pub live selected = @shown.selected
pub live pinned = @shown.pinned
pub live levels = @bay.web.levels()
pub live budgets = List.filled_by(@bay.groups.size, group => Budget.of(@bay, group))
pub live supports = List.filled_by(@bay.groups.size, group => Support.of(@bay, group))
pub live chart = Layout.of(@bay)
pub live can_undo = @history.can_undo()
pub live can_redo = @history.can_redo()

pub fn select(node: Node?) { change(work => work.select(node)) }

// Makes a change as one step of Undo. If the bay refuses it, this says why.
pub fn change(make_change: fn(edit Work) fails Refusal) {
  @trial = none
  var changed = @kept
  make_change(edit changed) catch refusal {
    toasts.show(refusal.explanation(), kind: :warning)
    return
  }

  keep(changed)
}

// Shows a change without keeping it. Each try starts afresh, so a slider that's pushed to its end
// and brought back leaves the other shares as they were.
pub fn try_out(make_change: fn(edit Work) fails Refusal) {
  var changed = @kept
  make_change(edit changed) catch _ { return }
  @trial = changed
}

pub fn keep_trial() {
  if @trial.take() is some(tried) { keep(tried) }
}

pub fn drop_trial() { @trial = none }

pub fn undo() {
  if @history.undo(edit @kept) { note_change() }
}

pub fn redo() {
  if @history.redo(edit @kept) { note_change() }
}

fn keep(take next: Work) {
  before = replace(edit @kept, next)
  if before.bay == @kept.bay { return }

  @history.record(before)
  note_change()
}

fn note_change() {
  @trial = none
  @version += 1
}
