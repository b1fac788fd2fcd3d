// These draw things to do to Herring Bay, first to the diet of its Seals and then to all of it.
// Shares are in tenths of a percent.
import ./diet { Diet, Percent }
import ./examples { Example }
import ./groups { Across, Catch, Name, Rate, Weight }
import ./saved

const seals = 8

type Food = Size where it < seals
type Step = set(Food, Share) | set_shown(Food) | add(Food) | drop(Food) | toggle_pin(Food)
type Steps = List<Step> where it.size <= 30

fn open_seals() -> Work {
  Work { bay: Example.herring_bay.load(), selected: Node.group(seals) }
}

fn shares(work: Work) -> List<Int> {
  List.filled_by(seals, food => work.bay.web.share(seals, food))
}

// Returns false if the step is refused, or if the page has no control for it.
fn take_step(edit work: Work, step: Step) -> Bool {
  shown = shares(work)
  {
    match step {
      :add(food) if shown[food] == 0 => work.join(food, :group(seals))
      :set(food, share) if shown[food] > 0 => work.set_share(seals, food, share)
      :set_shown(food) if shown[food] > 0 => work.set_share(seals, food, shown[food])
      :drop(food) if shown[food] > 0 => work.set_share(seals, food, 0)
      :toggle_pin(food) if shown[food] > 0 => work.toggle_pin(seals, food)
      else => return false
    }
  } catch _ {
    return false
  }

  true
}

// A food of weight 0 isn't in the book. It's added all the same, and entering 0 drops it.
data Line { weight: Share, add_at: u8, enter_after: u8 }

test "a diet comes out as entered, whenever its foods are added or dropped" (
  earlier: Steps,
  lines: [Line; 8],
) {
  book = Diet.in_proportion(lines.map(line => Int(line.weight))) else return
  var work = open_seals()
  for step in earlier { _ = take_step(edit work, step) }

  var turns = List<(Int, Step)>()
  for food, line in lines {
    if shares(work)[food] == 0 { turns.push((line.add_at, :add(food))) }
    turns.push((Int(line.add_at) + line.enter_after, :set(food, book.shares[food])))
  }

  // An entry that's refused, such as dropping the only food, is made again after the others.
  var left = turns.sorted_by(turn => turn.0).map(turn => turn.1)
  while not left.is_empty() {
    var refused = List<Step>()
    for step in left {
      if not take_step(edit work, step) { refused.push(step) }
    }

    expect refused.size < left.size
    left = refused
  }

  expect shares(work) == book.shares
}

// Checks what giving one food a share did to the rest, whose `pins` are oldest first.
fn check_others(before: [Int], after: [Int], pins: [Pin], food: Food) {
  var loose = List<Food>(), held = pins
  for other in 0..seals {
    if other != food and before[other] > 0 and pins.all(pin => pin.food != other) {
      loose.push(other)
    }
  }

  // Each food that makes up the difference has to be left at least 0.1%.
  var left = 1000 - after[food] - pins.sum(pin => pin.figure)
  while left < loose.size or (loose.is_empty() and left > 0) {
    loose.push(held[0].food)
    left += held[0].figure
    held = held[1..]
  }

  for pin in held { expect after[pin.food] == pin.figure }

  // These keep the proportions that were shown, give or take what rounding each one passes on.
  total = loose.sum(other => before[other])
  for other in loose {
    expect after[other] > 0
    expect (after[other] * total - before[other] * left).abs() < loose.size * total
  }
}

test "each change tries the pins afresh, and they give way from the oldest" (steps: Steps) {
  var work = open_seals(), pins = List<Pin>()
  for step in steps {
    earlier = copy work
    if not take_step(edit work, step) {
      expect work == earlier
      continue
    }

    (before, after) = (shares(earlier), shares(work))
    (food, share) = match step {
      :set(food, share) => (food, Int(share))
      :set_shown(food) | :toggle_pin(food) => (food, before[food])
      :add(food) => (food, 100)
      :drop(food) => (food, 0)
    }

    is_pinned = match step {
      :toggle_pin(_) => pins.all(pin => pin.food != food)
      :add(_) => false
      else => share > 0
    }

    pins.retain(pin => pin.food != food)
    expect after[food] == share
    if step is :toggle_pin(_) {
      expect after == before
    } else {
      check_others(before, after, pins, food)
    }

    if is_pinned { pins.push(Pin { food, figure: share }) }
    expect work.pins == pins
  }
}

// A number picks a box, or one of the groups. The edits from `rename` on are to the selected box.
type Edit =
  | add_group(Kind, food: u8)
  | add_fleet
  | select(box: u8)
  | join(food: u8, box: u8)
  | slide(box: u8, Across)
  | rename(Name)
  | feed_outside
  | set_figures(Weight, growth: Rate, appetite: Rate, undigested: Percent)
  | set_portion(food: u8, Share, Catch?)
  | toggle_pin(food: u8)
  | round_diet
  | remove

type Edits = List<Edit> where it.size <= 40

fn pick<T: Copy>(choices: [T], number: u8) -> T? { choices.get(Int(number) % max(choices.size, 1)) }

// Does nothing if the page has no control for the edit.
fn make_edit(edit work: Work, change: Edit) {
  (boxes, foods) = (work.bay.nodes(), work.bay.positions())
  match (change, copy work.selected) {
    (:add_group(kind, food), _) =>
      work.add_group(kind, if kind.is_animal() { pick(foods, food) } else { none })
    (:add_fleet, _) => work.add_fleet()
    (:select(box), _) => work.select(pick(boxes, box))
    (:join(food, box), _) => work.join(pick(foods, food) else return, pick(boxes, box) else return)
    (:feed_outside, some(:group(at))) => work.join(work.bay.web.outside(), :group(at))
    (:slide(box, across), _) => work.bay.move_to(pick(boxes, box) else return, across)
    (:rename(name), some(node)) => work.bay.rename(node, name)
    (:remove, some(node)) => work.remove(node)
    (:set_figures(weight, growth, appetite, undigested), some(:group(at))) => {
      if work.bay.groups[at].kind.is_detritus() { return }
      work.bay.set_weight(at, weight)
      work.bay.set_growth(at, growth)
      if not work.bay.groups[at].kind.is_animal() { return }
      work.bay.set_appetite(at, appetite)
      work.bay.set_undigested(at, undigested)
    }
    (:set_portion(food, _, tons), some(:fleet(at))) =>
      work.bay.set_catch(at, pick(foods, food) else return, tons)
    (:set_portion(food, share, _), some(:group(at))) =>
      work.set_share(at, pick_eaten(work, at, food) else return, share)
    (:toggle_pin(food), some(:group(at))) =>
      work.toggle_pin(at, pick_eaten(work, at, food) else return)
    (:round_diet, some(:group(at))) if work.bay.groups[at].kind.is_animal() => work.round_diet(at)
    else => {}
  }
}

fn pick_eaten(work: Work, eater: Size, number: u8) -> Size? {
  pick(try work.bay.web.diets[eater]?.foods(), number)
}

// What an eater lost is spread in proportion, give or take what rounding each share passes on.
fn check_spread(before: Bay, after: Bay) {
  was_at = after.groups.filter_map(group => before.groups.find_where(it => it.name == group.name))
    + [before.web.outside()]
  for eater, found in after.web.diets {
    foods = found?.foods() else continue
    left = was_at.sum(food => before.web.share(was_at[eater], food))
    for food in foods {
      share = before.web.share(was_at[eater], was_at[food])
      expect (after.web.share(eater, food) * left - share * 1000).abs() < foods.size * left
    }
  }
}

test "after any edits, the pins are on the selected eater's foods, and the file reads back" (
  edits: Edits,
) {
  var work = open_seals()
  for change in edits {
    // As on the page, an edit that's refused is thrown away.
    var changed = copy work
    make_edit(edit changed, change) catch _ { continue }
    if change is :remove { check_spread(work.bay, changed.bay) }
    work = changed

    expect work.selected is none or work.selected is some(node) and work.bay.has(node)
    expect Set.of(work.pins.map(pin => pin.food)).size == work.pins.size
    for pin in work.pins {
      expect work.selected is some(:group(eater)) and work.bay.web.share(eater, pin.food) > 0
    }

    expect saved.from_text(saved.to_text(work.bay)) == work.bay
  }
}
