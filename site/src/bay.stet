// A whole bay, and every change that can be made to one.
import ./diet {
  Diet, Percent, Pin, Share, figure_of, only_food_has_no_room, room_without_pins, whole,
}
import ./groups { Across, Amount, Catch, Fleet, Group, Kind, Name, Node, Rate, Weight }
import ./web { Web }

// Past this, the chart is too crowded to read, and solving a tangled web takes a noticeable time.
pub const max_boxes = 40

pub type Refusal =
  | full
  | name_taken(Text)
  | plant_eats(Text)
  | detritus_eats(Text)
  | detritus_caught(Text)
  | second_detritus
  | needs_food(Text)
  | no_room
  | no_plant(Text)

pub fn Refusal.explanation(self) -> Text {
  match self {
    :full => "A bay has room for {max_boxes} boxes. Remove one first."
    :name_taken(name) => "There's already a box called {name}."
    :plant_eats(name) => "{name} is plant life, which doesn't eat."
    :detritus_eats(name) => "{name} is dead matter, which doesn't eat. Its supply has no arrows."
    :detritus_caught(name) => "{name} is dead matter, which fleets can't catch."
    :second_detritus => "A bay has only one box of detritus."
    :needs_food(name) => "The diet of {name} has to total 100%. Add another food first."
    :no_room => "That leaves nothing for the other foods. Remove any that aren't eaten."
    :no_plant(name) => "The food of {name} would no longer lead back to plant life."
  }
}

pub type Bay {
  pub name: Name,
  pub readonly groups: List<Group>,
  pub readonly web: Web,
  pub readonly fleets: List<Fleet>,
}
  claim @web.diets.size == @groups.size
  // Every animal has a diet, and nothing else has.
  claim every at, group in @groups { group.kind.is_animal() == (@web.diets[at] is not none) }
  claim every fleet in @fleets { fleet.catches.size == @groups.size }
  // There's at most one box of detritus, and no fleet catches it.
  claim not has_second_detritus(@groups)
  claim every fleet in @fleets { not catches_detritus(fleet, @groups) }
  // A saved bay goes by name, and isn't opened if it's too full. So these keep it readable.
  claim have_own_names(@groups, @fleets)
  claim @groups.size + @fleets.size <= 40

// Whether no two boxes have the same name.
pub spec fn have_own_names(members: [Group], fleets: [Fleet]) -> Bool {
  members.all_distinct(group => group.name)
    and fleets.all_distinct(fleet => fleet.name)
    and every group in members {
      every fleet in fleets { group.name != fleet.name }
    }
}

pub fn has_second_detritus(members: [Group]) -> Bool {
  any later, group in members {
    group.kind.is_detritus() and any earlier in 0..later { members[earlier].kind.is_detritus() }
  }
}

// A catch of 0 t counts, since it has an arrow.
pub fn catches_detritus(fleet: Fleet, members: [Group]) -> Bool {
  require fleet.catches.size == members.size

  any at, group in members { group.kind.is_detritus() and fleet.catches[at] is not none }
}

pub fn Bay.new(name: Name) -> Bay { Bay { name, groups: [], web: Web.empty(), fleets: [] } }

// Returns none if the parts don't fit together.
pub fn Bay.of(name: Name, members: [Group], web: Web, fleets: [Fleet]) -> Bay? {
  claim (result is not none)
    == (members.size + fleets.size <= 40
      and have_own_names(members, fleets)
      and web.diets.size == members.size
      and (every at, group in members { group.kind.is_animal() == (web.diets[at] is not none) })
      and not has_second_detritus(members)
      and every fleet in fleets {
        fleet.catches.size == members.size and not catches_detritus(fleet, members)
      })

  claim if result is some(bay) {
    bay.name == name and bay.groups == members and bay.web == web and bay.fleets == fleets
  }

  names = names_of(members, fleets)
  if names.size > max_boxes or Set.of(names).size != names.size { return none }
  if web.diets.size != members.size or fleets.any(fleet => fleet.catches.size != members.size) {
    return none
  }

  if has_second_detritus(members) or fleets.any(fleet => catches_detritus(fleet, members)) {
    return none
  }

  for at, group in members {
    if group.kind.is_animal() != (web.diets[at] is not none) { return none }
  }

  Bay { name, groups: members, web, fleets }
}

fn names_of(members: [Group], fleets: [Fleet]) -> List<Name> {
  claim result.size == members.size + fleets.size
  claim every at, group in members { result[at] == group.name }
  claim every at, fleet in fleets { result[members.size + at] == fleet.name }

  members.map(group => copy group.name) + fleets.map(fleet => copy fleet.name)
}

pub fn Bay.positions(self) -> List<Size> { List<Size>.filled_by(@groups.size, at => at) }

// What an animal may eat, or a fleet may catch.
pub fn Bay.foods_for(self, taker: Node) -> List<Size> {
  match taker {
    :group(_) => @positions() + [@web.outside()]
    :fleet(_) => @positions().filter(at => not @groups[at].kind.is_detritus())
  }
}

pub fn Bay.name_of_food(self, food: Size) -> Name {
  if food == @web.outside() { "Outside the bay" } else { @groups[food].name }
}

pub fn Bay.has_detritus(self) -> Bool { @groups.any(group => group.kind.is_detritus()) }

// Whether any animal feeds outside the bay.
pub fn Bay.has_outside_food(self) -> Bool {
  @positions().any(eater => @web.share(eater, @web.outside()) > 0)
}

pub fn Bay.nodes(self) -> List<Node> {
  List.filled_by(@groups.size, at => Node.group(at))
    + List.filled_by(@fleets.size, at => Node.fleet(at))
}

pub fn Bay.has(self, node: Node) -> Bool {
  match node {
    :group(at) => at < @groups.size
    :fleet(at) => at < @fleets.size
  }
}

pub fn Bay.name_of(self, node: Node) -> Name {
  match node {
    :group(at) => @groups[at].name
    :fleet(at) => @fleets[at].name
  }
}

fn Bay.names(self) -> List<Name> { names_of(@groups, @fleets) }

pub spec fn Bay.has_name(self, name: Str) -> Bool {
  @groups.any(group => group.name == name) or @fleets.any(fleet => fleet.name == name)
}

fn Bay.unused_name(self, stem: Str) -> Name {
  claim not @has_name(result)

  var name: Text = stem, number = 1
  while @names().any(taken => taken == name) {
    number += 1
    name = "{stem} {number}"
  }

  name
}

// An animal arrives with its first food, so that it never lacks a diet or a level.
pub fn Bay.add_group(edit self, kind: Kind, food: Size?, across: Across) {
  require (food else -1) < @groups.size
  claim succeeds == (old self).allows_group(kind, food)
  claim if fails { identical(self, old self) } else { @has_added_group(old self, kind, food) }

  if @nodes().size >= max_boxes { fail Refusal.full }
  if kind.is_detritus() and @has_detritus() { fail Refusal.second_detritus }
  name = @unused_name(kind.label)
  if not kind.is_animal() and food is not none { fail Refusal.plant_eats(name) }
  if kind.is_animal() and food is none { fail Refusal.needs_food(name) }

  @web = @web.extended(food)
  @groups.push(Group {
    name,
    kind,
    weight: kind.weight,
    growth: kind.growth,
    appetite: kind.appetite,
    across,
  })

  for edit fleet in @fleets { fleet.catches.push(none) }
}

pub spec fn Bay.has_room(self) -> Bool { @groups.size + @fleets.size < 40 }

pub spec fn Bay.allows_group(self, kind: Kind, food: Size?) -> Bool {
  @has_room()
    and kind.is_animal() == (food is not none)
    and not (kind == :detritus and @has_detritus())
}

// Whether this is the `earlier` bay with a last group, which nothing eats or catches. The others
// have kept their figures, shares and catches.
pub spec fn Bay.has_added_group(self, earlier: Bay, kind: Kind, food: Size?) -> Bool {
  size = earlier.groups.size
  @groups.size == size + 1
    and @groups[..size] == earlier.groups
    and @groups[size].kind == kind
    and @web.extends(earlier.web, food)
    and @fleets.size == earlier.fleets.size
    and every at, fleet in earlier.fleets {
      @fleets[at].name == fleet.name and @fleets[at].catches == fleet.catches + [none]
    }
}

// Whether this is the `earlier` bay with a last fleet, which catches nothing.
pub spec fn Bay.has_added_fleet(self, earlier: Bay) -> Bool {
  size = earlier.fleets.size
  @groups == earlier.groups
    and @web == earlier.web
    and @fleets.size == size + 1
    and @fleets[..size] == earlier.fleets
    and @fleets[size].catches.all(tons => tons is none)
}

pub fn Bay.add_fleet(edit self, across: Across) {
  claim succeeds == old @has_room()
  claim if fails { identical(self, old self) } else { @has_added_fleet(old self) }

  if @nodes().size >= max_boxes { fail Refusal.full }
  name = @unused_name("Fishing fleet")
  @fleets.push(Fleet { name, catches: List.filled(@groups.size, none), across })
}

// A group takes with it any that would starve without it.
pub fn Bay.remove(edit self, node: Node) {
  require @has(node)
  claim never panics except ["deep recursion"]
  claim @has_removed(old self, node)

  match node {
    :fleet(at) => _ = @fleets.remove(at)
    :group(gone) => {
      kept = @web.survivors(gone)
      @web = @web.keeping(kept) else panic("the survivors' food leads back to plants")
      @groups = kept.map(at => copy @groups[at])
      @fleets = @fleets.map(fleet => Fleet { ..fleet, catches: kept.map(at => fleet.catches[at]) })
    }
  }
}

pub spec fn Bay.has_removed(self, earlier: Bay, node: Node) -> Bool {
  require earlier.has(node)

  match node {
    :fleet(at) =>
      @groups == earlier.groups and @web == earlier.web and @fleets == earlier.fleets.without(at)
    :group(gone) => @is_part_of(earlier, earlier.web.survivors(gone))
  }
}

// Whether this is the `larger` bay with only the `kept` groups, each of which still has its own
// figures, diet and catches.
pub spec fn Bay.is_part_of(self, larger: Bay, kept: [Size]) -> Bool {
  @web.is_part_of(larger.web, kept)
    and (every at, group in kept { @groups[at] == larger.groups[group] })
    and @fleets.size == larger.fleets.size
    and every number, fleet in larger.fleets {
      @fleets[number].name == fleet.name
        and every at, group in kept { @fleets[number].catches[at] == fleet.catches[group] }
    }
}

pub fn Bay.rename(edit self, node: Node, name: Name) {
  claim fails == (name != old @name_of(node) and (old self).has_name(name))
  claim if fails { identical(self, old self) } else { @name_of(node) == name }

  if name != @name_of(node) and @names().has(name) { fail Refusal.name_taken(name) }
  match node {
    :group(at) => @groups[at].name = name
    :fleet(at) => @fleets[at].name = name
  }
}

pub fn Bay.move_to(edit self, node: Node, across: Across) {
  match node {
    :group(at) => @groups[at].across = across
    :fleet(at) => @fleets[at].across = across
  }
}

pub fn Bay.set_weight(edit self, group: Size, weight: Weight) {
  claim @has_set_weight(old self, group) and @groups[group].weight == weight

  @groups[group].weight = weight
}

// Whether this is the `earlier` bay, but for one group's living weight.
pub spec fn Bay.has_set_weight(self, earlier: Bay, group: Size) -> Bool {
  group < @groups.size == earlier.groups.size
    and @web == earlier.web
    and @fleets == earlier.fleets
    and every at, was in earlier.groups {
      @groups[at] == if at == group { Group { ..was, weight: @groups[at].weight } } else { was }
    }
}

pub fn Bay.set_growth(edit self, group: Size, growth: Rate) { @groups[group].growth = growth }

pub fn Bay.set_appetite(edit self, group: Size, appetite: Rate) {
  @groups[group].appetite = appetite
}

pub fn Bay.set_undigested(edit self, group: Size, undigested: Percent) {
  @groups[group].undigested = undigested
}

pub fn Bay.set_catch(edit self, fleet: Size, group: Size, tons: Catch?) {
  claim fails == (tons is not none and @groups[group].kind.is_detritus())
  claim if fails {
    identical(self, old self)
  } else {
    @has_set_catch(old self, fleet, group) and @fleets[fleet].catches[group] == tons
  }

  if tons is not none and @groups[group].kind.is_detritus() {
    fail Refusal.detritus_caught(@groups[group].name)
  }

  @fleets[fleet].catches[group] = tons
}

// Whether this is the `earlier` bay, but for one fleet's catch of one group.
pub spec fn Bay.has_set_catch(self, earlier: Bay, fleet: Size, group: Size) -> Bool {
  fleet < @fleets.size == earlier.fleets.size
    and group < @groups.size
    and @groups == earlier.groups
    and @web == earlier.web
    and every number, was in earlier.fleets {
      @fleets[number].name == was.name and every at, tons in was.catches {
        (number, at) == (fleet, group) or @fleets[number].catches[at] == tons
      }
    }
}

// A share of 0 takes the food out of the diet. If the pins leave no way to total 100%, they give
// way one at a time, from the first.
pub fn Bay.set_share(edit self, eater: Size, food: Size, share: Share, pins: [Pin] = []) {
  require eater < @groups.size, food <= @web.outside()
  claim succeeds == (old self).allows_share(eater, food, share)
  claim if succeeds { @has_set_share(old self, eater, food, share, pins) }
  claim if fails { identical(self, old self) } else { @web.share(eater, food) == share }
  claim every other, diet in old @web.diets { other == eater or @web.diets[other] == diet }

  // No other food joins the diet or leaves it.
  claim every other in 0..=@web.outside() {
    other == food or (@web.share(eater, other) > 0) == (old @web.share(eater, other) > 0)
  }

  // Each pinned share is at its figure if the unpinned ones can make up the difference.
  claim if succeeds
      and old @web.diets[eater] is some(diet)
      and diet.can_make_up(food, share, pins) {
    every other in 0..=@web.outside() {
      if other != food and figure_of(other, pins) is some(figure) {
        @web.share(eater, other) == figure
      }
    }
  }

  name = @groups[eater].name
  if @groups[eater].kind.is_detritus() { fail Refusal.detritus_eats(name) }
  before = @web.diets[eater] else fail Refusal.plant_eats(name)
  proof only_food_has_no_room(before, food, share)
  if before.shares[food] == whole and share < whole { fail Refusal.needs_food(name) }

  after = reshared(before, food, share, pins) else fail Refusal.no_room
  @web = @web.with_diet(eater, after, food) else fail Refusal.no_plant(name)
}

// Whether an animal can have this share, with a diet that totals 100%, keeps its other foods and
// leads back to plants. The pins have no say in it.
pub spec fn Bay.allows_share(self, eater: Size, food: Size, share: Int) -> Bool {
  eater < @groups.size
    and @web.diets[eater] is some(diet)
    and diet.has_room(food, share)
    and (share > 0 or @web.can_do_without(eater, food))
}

// Whether this is the `earlier` bay, but for one diet that has been given this share.
pub spec fn Bay.has_set_share(
  self,
  earlier: Bay,
  eater: Size,
  food: Size,
  share: Int,
  pins: [Pin],
) -> Bool {
  @name == earlier.name
    and @groups == earlier.groups
    and @fleets == earlier.fleets
    and eater < @groups.size
    and (every other, diet in earlier.web.diets { other == eater or @web.diets[other] == diet })
    and earlier.web.diets[eater] is some(before)
    and @web.diets[eater] is some(after)
    and after.is_reshared(before, food, share, pins)
}

fn reshared(before: Diet, food: Size, share: Share, pins: [Pin]) -> Diet? {
  require food < before.shares.size
  require every pin in pins { pin.food < before.shares.size and before.eats(pin.food) }
  claim (result is not none) == before.has_room(food, share)
  claim if result is some(after) { after.is_reshared(before, food, share, pins) }

  for released in 0..pins.size + 1 {
    invariant every fewer in 0..released { not before.can_make_up(food, share, pins[fewer..]) }

    proof room_without_pins(before, food, share, pins[released..])
    if before.with_share(food, share, pins: pins[released..]) is some(after) {
      prove released == 0 or not before.can_make_up(food, share, pins[0..])
      prove after.follows(pins, before, food, share)
      return after
    }
  }

  proof room_without_pins(before, food, share, pins[pins.size..])
  none
}

pub fn Bay.round_diet(edit self, eater: Size) {
  require eater < @groups.size and @groups[eater].kind.is_animal()
  claim never panics except ["deep recursion"]
  claim @has_rounded(old self, eater)

  @web = @web.with_rounded_diet(eater)
}

// Whether this is the `earlier` bay, but for one diet that has been rounded.
pub spec fn Bay.has_rounded(self, earlier: Bay, eater: Size) -> Bool {
  @name == earlier.name
    and @groups == earlier.groups
    and @fleets == earlier.fleets
    and @web.has_rounded(earlier.web, eater)
}

// Whether the bay has this taker and this food. Only a group can look outside the bay for one.
pub fn Bay.has_pair(self, food: Size, taker: Node) -> Bool {
  @has(taker) and (food < @groups.size or (food == @web.outside() and taker is :group(_)))
}

pub fn Bay.is_joined(self, food: Size, taker: Node) -> Bool {
  require @has_pair(food, taker)
  claim if taker is :group(eater) {
    result == (@web.diets[eater] is some(diet) and diet.shares[food] != 0)
  }

  claim if taker is :fleet(at) { result != (@fleets[at].catches[food] is none) }

  match taker {
    :group(eater) => @web.share(eater, food) > 0
    :fleet(at) => @fleets[at].catches[food] is not none
  }
}

// Draws an arrow, which starts as a tenth of the eater's diet, or as a catch of a tenth of the
// food's living weight. One that's already there is left as it is.
pub fn Bay.join(edit self, food: Size, taker: Node, pins: [Pin] = []) {
  require @has_pair(food, taker)
  claim succeeds == (old self).can_take_food(food, taker)
  claim if fails { identical(self, old self) } else { @has_joined(old self, food, taker, pins) }

  if @is_joined(food, taker) { return }
  match taker {
    :group(eater) => @set_share(eater, food, whole / 10, pins: pins)
    :fleet(at) => @set_catch(at, food, Amount.units(@groups[food].weight.units / 10))
  }
}

// An animal can take any food, and a fleet any but detritus.
pub spec fn Bay.can_take_food(self, food: Size, taker: Node) -> Bool {
  @has_pair(food, taker) and match taker {
    :group(eater) => @groups[eater].kind.is_animal()
    :fleet(_) => not @groups[food].kind.is_detritus()
  }
}

// Whether this is the `earlier` bay, with an arrow from the food to the taker.
pub spec fn Bay.has_joined(self, earlier: Bay, food: Size, taker: Node, pins: [Pin]) -> Bool {
  require earlier.has_pair(food, taker)

  if earlier.is_joined(food, taker) { return identical(self, earlier) }
  match taker {
    :group(eater) => @has_set_share(earlier, eater, food, 100, pins)
    :fleet(at) => @has_set_catch(earlier, at, food)
      and @fleets[at].catches[food]?.units == earlier.groups[food].weight.units / 10
  }
}
