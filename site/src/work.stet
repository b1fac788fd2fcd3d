// One step of Undo: a bay, and what the person has picked out in it. A box is known by its
// position, which only means something in one version of the bay, so these have to be kept
// together.
import ./bay { Bay }
import ./diet { Pin, Share, figure_of }
import ./groups { Kind, Node }
import ./layout { Layout }

// The `pins` are on foods of the selected eater, oldest first.
pub data Work { bay: Bay, selected: Node? = none, pins: List<Pin> = [] }

pub fn Work.select(edit self, node: Node?) {
  if node != @selected { @pins.clear() }
  @selected = node
}

pub fn Work.toggle_pin(edit self, eater: Size, food: Size) {
  if figure_of(food, @pins) is none {
    @pins.push(Pin { food, figure: @bay.web.share(eater, food) })
  } else {
    @pins.retain(pin => pin.food != food)
  }
}

// A share that has been set is pinned, so that a diet can be copied from a book one food at a time.
pub fn Work.set_share(edit self, eater: Size, food: Size, share: Share) {
  claim if succeeds and share > 0 { @pins.last() == Pin { food, figure: share } }

  @select(:group(eater))
  @bay.set_share(eater, food, share, pins: @pins)
  @pins.retain(pin => pin.food != food)
  if share > 0 { @pins.push(Pin { food, figure: share }) }
}

pub fn Work.join(edit self, food: Size, taker: Node) {
  @select(taker)
  @bay.join(food, taker, pins: @pins)
}

pub fn Work.add_group(edit self, kind: Kind, food: Size?) {
  @bay.add_group(kind, food, 0)
  @settle(:group(@bay.groups.size - 1))
}

pub fn Work.add_fleet(edit self) {
  @bay.add_fleet(0)
  @settle(:fleet(@bay.fleets.size - 1))
}

pub fn Work.remove(edit self, node: Node) {
  @select(none)
  @bay.remove(node)
}

fn Work.settle(edit self, newcomer: Node) {
  @bay.move_to(newcomer, Layout.of(@bay).roomiest(newcomer))
  @select(newcomer)
}
