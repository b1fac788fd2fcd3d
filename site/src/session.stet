// The bay that's on the page, and the figures that follow from it.
import extra/undo { History }
import widgets/toasts
import ./bay { Bay, Refusal }
import ./budget { Budget }
import ./examples { Example }
import ./groups { Node }
import ./layout { Layout }

// A box is known by its position, which only means something in one version of the bay. So Undo
// brings back the selection along with the bay.
type Step { bay: Bay, selected: Node? = none }

var now = Step { bay: Example.herring_bay.load() }
var history = History<Step>.new(max_steps: 200)

pub live bay = @now.bay
pub live selected = @now.selected
pub live levels = @bay.web.levels()
pub live budgets = List.filled_by(@bay.groups.size, group => Budget.of(@bay, group))
pub live chart = Layout.of(@bay)
pub live can_undo = @history.can_undo()
pub live can_redo = @history.can_redo()

pub fn select(node: Node?) { @now.selected = node }

// Makes a change as one step of Undo. If the bay refuses it, this says why and returns false.
pub fn change(make_change: fn(edit Bay) fails Refusal) -> ignorable Bool {
  var changed = @now.bay
  make_change(edit changed) catch refusal {
    toasts.show("{refusal}", kind: :warning)
    return false
  }

  take_step(Step { bay: changed, selected: @now.selected })
  true
}

pub fn undo() { @history.undo(edit @now) }

pub fn redo() { @history.redo(edit @now) }

fn take_step(take next: Step) {
  if next.bay != @now.bay { @history.record(@now) }
  @now = next
}
