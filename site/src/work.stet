// One step of Undo: a bay, and what the person has picked out in it. A box is known by its
// position, which only means something in one version of the bay, so these have to be kept
// together.
import ./bay { Bay }
import ./diet { Pin, Share, figure_of }
import ./groups { Kind, Node }
import ./layout { Layout }

// The `pins` are on foods of the selected eater, oldest first.
pub data Work { bay: Bay, selected: Node? = none, pins: List<Pin> = [] }

pub fn Work.select(edit self, node: Node?) {
  claim @selected == node and identical(@bay, old @bay)
  claim @pins == if node == old @selected { old @pins } else { [] }

  if node != @selected { @pins.clear() }
  @selected = node
}

// The pins that count in a change to this box, which are none unless it's already selected.
spec fn Work.pins_of(self, node: Node) -> [Pin] {
  if @selected == node { @pins } else { [] }
}

pub fn Work.toggle_pin(edit self, eater: Size, food: Size) {
  claim identical(@bay, old @bay) and @selected == old @selected
  claim if figure_of(food, old @pins) is none {
    @pins.size == old @pins.size + 1
      and @pins[..@pins.size - 1] == old @pins
      and @pins[@pins.size - 1].food == food
      and @pins[@pins.size - 1].figure == @bay.web.share(eater, food)
  } else {
    @pins == (old @pins).filter(pin => pin.food != food)
  }

  if figure_of(food, @pins) is none {
    @pins.push(Pin { food, figure: @bay.web.share(eater, food) })
  } else {
    @pins.retain(pin => pin.food != food)
  }
}

// A share that has been set is pinned, so that a diet can be copied from a book one food at a time.
pub fn Work.set_share(edit self, eater: Size, food: Size, share: Share) {
  claim succeeds == (old @bay).allows_share(eater, food, share)
  claim if fails {
    identical(@bay, old @bay)
  } else {
    @bay.has_set_share(old @bay, eater, food, share, (old self).pins_of(:group(eater)))
  }

  claim if succeeds and share > 0 { @pins.last() == Pin { food, figure: share } }

  // The other pins keep their figures and their order, even those that give way.
  claim if succeeds and old @selected == Node.group(eater) {
    @pins
      == (old @pins).filter(pin => pin.food != food)
        + if share > 0 { [Pin { food, figure: share }] } else { [] }
  }

  // A whole diet is exactly what was entered, whatever its shares had become on the way.
  claim if succeeds and @is_fully_pinned(eater) {
    every other in 0..=@bay.web.outside() {
      @bay.web.share(eater, other) == (figure_of(other, @pins) else 0)
    }
  }

  @select(:group(eater))
  spec before = self
  @bay.set_share(eater, food, share, pins: @pins)
  @pins.retain(pin => pin.food != food)
  if share > 0 { @pins.push(Pin { food, figure: share }) }

  prove every other in 0..=@bay.web.outside() {
    other == food or figure_of(other, @pins) == figure_of(other, before.pins)
  }

  prove (figure_of(food, @pins) else 0) == share
  prove every other in 0..=@bay.web.outside() {
    figure_of(other, before.pins) is none or before.bay.web.share(eater, other) > 0
  }

  prove range_list(0, @bay.groups.size + 1).sum(at => figure_of(at, @pins) else 0)
    == range_list(0, @bay.groups.size + 1)
      .sum(at => if at == food { share } else { figure_of(at, before.pins) else 0 })
  prove if @is_fully_pinned(eater) and before.bay.web.diets[eater] is some(diet) {
    diet.can_make_up(food, share, before.pins)
  }
}

// Whether every food of the eater is pinned, at figures that total 100%.
spec fn Work.is_fully_pinned(self, eater: Size) -> Bool {
  (every food in 0..=@bay.web.outside() {
    @bay.web.share(eater, food) == 0 or figure_of(food, @pins) is not none
  }) and range_list(0, @bay.groups.size + 1).sum(food => figure_of(food, @pins) else 0) == 1000
}

// The pins have no say in the rounding. They're cleared, or the next change would bring their
// fractions back.
pub fn Work.round_diet(edit self, eater: Size) {
  require eater < @bay.groups.size and @bay.groups[eater].kind.is_animal()
  claim never panics except ["deep recursion"]
  claim @bay.has_rounded(old @bay, eater)
  claim @selected == Node.group(eater) and @pins.is_empty()

  // No food is added, none is lost that was 1% or more, and a share that was whole stays as it was.
  claim every food in 0..=@bay.web.outside() {
    (was, share) = (old @bay.web.share(eater, food), @bay.web.share(eater, food))
    (was % 10 != 0 or share == was) and (was < 10 or share > 0)
  }

  @select(:group(eater))
  @bay.round_diet(eater)
  @pins.clear()
}

pub fn Work.join(edit self, food: Size, taker: Node) {
  require @bay.has_pair(food, taker)
  claim succeeds == (old @bay).can_take_food(food, taker)
  claim if fails {
    identical(@bay, old @bay)
  } else {
    @bay.has_joined(old @bay, food, taker, (old self).pins_of(taker))
  }

  claim if old @selected == taker { @pins == old @pins }

  @select(taker)
  @bay.join(food, taker, pins: @pins)
}

pub fn Work.add_group(edit self, kind: Kind, food: Size?) {
  claim succeeds == (old @bay).allows_group(kind, food)
  claim if fails { identical(self, old self) } else { @bay.has_added_group(old @bay, kind, food) }

  @bay.add_group(kind, food, 0)
  @settle(:group(@bay.groups.size - 1))
}

pub fn Work.add_fleet(edit self) {
  claim succeeds == old @bay.has_room()
  claim if fails { identical(self, old self) } else { @bay.has_added_fleet(old @bay) }

  @bay.add_fleet(0)
  @settle(:fleet(@bay.fleets.size - 1))
}

pub fn Work.remove(edit self, node: Node) {
  require @bay.has(node)
  claim @bay.has_removed(old @bay, node)

  // Both of these go by position, and the positions have moved.
  claim @selected is none and (old @selected is none or @pins.is_empty())

  @select(none)
  @bay.remove(node)
}

// Moves a box sideways by `step`, or by as many steps as it takes to pass a box that's in the way.
pub fn Work.nudge(edit self, node: Node, step: Int) {
  require step != 0

  chart = Layout.of(@bay)
  start = chart.spot(node).x
  var moved = @bay
  for steps in 1..=chart.width / step.abs() {
    moved.move_to(node, chart.within(start + steps * step))
    if (Layout.of(moved).spot(node).x - start) * step > 0 {
      @bay = moved
      return
    }
  }
}

fn Work.settle(edit self, newcomer: Node) {
  @bay.move_to(newcomer, Layout.of(@bay).roomiest(newcomer))
  @select(newcomer)
}
