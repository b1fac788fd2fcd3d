// The bay that's on the page, and the figures that follow from it.
import storage
import extra/undo { History }
import widgets/toasts
import ./bay { Bay, Refusal }
import ./budget { Budget }
import ./examples { Example }
import ./groups { Node }
import ./layout { Layout }
import ./saved { SavedBay }
import ./support { Support, sources_in }
import ./work { Work }

live stored = storage.slot(
  "bay",
  SavedBay.of(Example.herring_bay.load()),
  from_text: read_stored,
  on.outside_change: follow_other_tab(),
)

var kept = Work { bay: load_checked(@stored.value) }
var history = History<Work>.new(max_steps: 200)

// What can be slid: the selected box's share or catch of a group, or a box on the chart.
pub type Handle = portion(Size) | box(Node)

// The handle that was slid last, and the work from before it first moved. This lasts until
// something else is done.
var slid: (Handle, Work)? = none

// What a drag would do if it ended now.
var trial: Work? = none

// This goes up whenever a position may have come to mean another box.
pub var lineup = 0

// This goes up whenever a bay is opened.
pub var openings = 0

live shown = @trial else @kept

pub live bay = @shown.bay
pub live selected = @shown.selected
pub live pins = @shown.pins
pub live levels = @bay.web.levels()
pub live budgets = List.filled_by(@bay.groups.size, group => Budget.of(@bay, group))
pub live supports = Support.of_each(@bay)
pub live sources = sources_in(@bay)
pub live chart = Layout.of(@bay)
pub live is_save_unreadable = @stored.is_unreadable
pub live can_undo = @history.can_undo()
pub live can_redo = @history.can_redo()

pub fn select(node: Node?) { change(work => work.select(node)) }

// Makes a change as one step of Undo. If the bay refuses it, this says why.
pub fn change(make_change: fn(edit Work) fails Refusal) {
  end_slide()
  var changed = @kept
  make_change(edit changed) catch refusal {
    toasts.show(refusal.explanation(), kind: :warning)
    return
  }

  keep(changed)
}

// Shows a change without keeping it. Each try of a handle starts from where its first did, even if
// some were kept on the way, as a key's are. So a slider that's pushed to its end and brought back
// leaves the other shares as they were.
pub fn try_out(handle: Handle, make_change: fn(edit Work) fails Refusal) {
  var changed = if @slid is some((last, start)) and last == handle { start } else { @kept }
  @slid = (handle, changed)
  make_change(edit changed) catch _ { return }
  @trial = changed
}

pub fn keep_trial() {
  if @trial.take() is some(tried) { keep(tried) }
}

pub fn drop_trial() { @trial = none }

pub fn open(bay: Bay) {
  change(work => work = Work { bay })
  @openings += 1
  @lineup += 1
}

pub fn undo() {
  if @history.undo(edit @kept) { note_travel() }
}

pub fn redo() {
  if @history.redo(edit @kept) { note_travel() }
}

fn keep(take next: Work) {
  before = replace(edit @kept, next)
  if before.bay == @kept.bay { return }

  if before.bay.nodes() != @kept.bay.nodes() { @lineup += 1 }
  @history.record(before)
  save()
}

fn end_slide() {
  @trial = none
  @slid = none
}

fn note_travel() {
  end_slide()
  @lineup += 1
  save()
}

fn save() { @stored.set(SavedBay.of(@kept.bay)) }

// Undo is cleared, since it would otherwise erase the other tab's work.
fn follow_other_tab() {
  @kept = Work { bay: load_checked(@stored.value) }
  @history.clear()
  end_slide()
  @lineup += 1
}

fn read_stored(text: Str) -> SavedBay? {
  SavedBay.of(saved.from_text(text) catch _ { return none })
}

fn load_checked(found: SavedBay) -> Bay {
  found.load() catch _ { panic("read_stored lets through only bays that load") }
}
