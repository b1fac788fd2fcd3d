// One step of Undo: a bay, and what the person has picked out in it. A box is known by its
// position, which only means something in one version of the bay, so these have to be kept
// together.
import ./bay { Bay }
import ./diet { Share }
import ./groups { Kind, Node }
import ./layout { Layout }
import ./web { Web }

// `pinned` has the foods of the selected eater that keep their shares while others change, oldest
// first.
pub data Work { bay: Bay, selected: Node? = none, pinned: List<Size> = [] }

pub fn Work.select(edit self, node: Node?) {
  if node != @selected { @pinned.clear() }
  @selected = node
}

pub fn Work.toggle_pin(edit self, food: Size) {
  if @pinned.has(food) { @pinned.retain(other => other != food) } else { @pinned.push(food) }
}

// A share that has been set is pinned, so that a diet can be copied from a book one food at a time.
pub fn Work.set_share(edit self, eater: Size, food: Size, share: Share) {
  claim if succeeds and share > 0 { @pinned.last() == food }

  @select(:group(eater))
  before = copy @bay.web
  @bay.set_share(eater, food, share, pinned: @pinned)
  @unpin_changed(eater, before)
  @pinned.retain(other => other != food)
  if share > 0 { @pinned.push(food) }
}

pub fn Work.join(edit self, food: Size, taker: Node) {
  @select(taker)
  before = copy @bay.web
  @bay.join(food, taker, pinned: @pinned)
  if taker is :group(eater) { @unpin_changed(eater, before) }
}

pub fn Work.add_group(edit self, kind: Kind, food: Size?) {
  @bay.add_group(kind, food, 0)
  @settle(:group(@bay.groups.size - 1))
}

pub fn Work.add_fleet(edit self) {
  @bay.add_fleet(0)
  @settle(:fleet(@bay.fleets.size - 1))
}

pub fn Work.remove(edit self, node: Node) {
  @select(none)
  @bay.remove(node)
}

fn Work.settle(edit self, newcomer: Node) {
  @bay.move_to(newcomer, Layout.of(@bay).roomiest(newcomer))
  @select(newcomer)
}

fn Work.unpin_changed(edit self, eater: Size, before: Web) {
  @pinned = @pinned.filter(food => @bay.web.share(eater, food) == before.share(eater, food))
}
