// Zooplankton eat 4 t for each ton that they grow, and so do the large fish that eat them.
fn chain() -> Bay {
  var bay = Bay("Chain")
  bay.add_group(:phytoplankton, none, 0)
  bay.add_group(:zooplankton, 0, 0)
  bay.add_group(:large_fish, 1, 0)
  bay
}

fn is_near(found: List<F64>?, expected: [F64]) -> Bool {
  tons = found else return false
  tons.map(it => it.round_to(9)) == expected
}

test "each step multiplies by appetite over growth" {
  expect is_near(behind_a_ton(chain(), 2), [16.0, 4.0, 1.0])
  expect is_near(behind_a_ton(chain(), 0), [1.0, 0.0, 0.0])
}

test "seaweed isn't counted as plankton" {
  var bay = chain()
  bay.add_group(:seaweed, none, 0)
  bay.set_share(2, 3, 250)
  found = Support.of(bay, 2) else panic("there's no loop")
  expect (found.plankton, found.seaweed) == (12.0, 1.0)
}

test "cannibals have to grow what they eat of each other" {
  var bay = chain()
  bay.set_share(2, 2, 125)  // Half of each ton that's grown is eaten.
  expect is_near(behind_a_ton(bay, 2), [28.0, 7.0, 2.0])
}

test "a loop through two groups is followed all the way round" {
  var bay = chain()
  bay.set_share(1, 2, 50)  // F = 1 + 0.2 Z, and Z = 4 F.
  expect is_near(behind_a_ton(bay, 2), [76.0, 20.0, 5.0])
}

test "a loop that eats all it grows spoils only the groups that depend on it" {
  var bay = chain()
  bay.set_share(2, 2, each(250, 900))
  expect behind_a_ton(bay, 2) is none
  expect is_near(behind_a_ton(bay, 1), [4.0, 1.0, 0.0])
}

type Animal = Int where 1 <= it <= 4
type SmallShare = Int where 1 <= it <= 300

test "it agrees with following the meals back one at a time" (
  links: List<(Animal, Animal, SmallShare)>,
  caught: Animal,
) {
  var bay = Bay("Tangle")
  bay.add_group(:phytoplankton, none, 0)
  for animal in 1..=4 {
    bay.add_group(:krill, 0, 0)
    bay.set_appetite(animal, 6)
  }

  for (eater, food, share) in links[..min(links.size, 8)] { bay.set_share(eater, food, share) }

  var due = List.filled(5, 0.0), total = List.filled(5, 0.0)
  due[caught] = 1.0
  for _ in 0..400 {
    var next = List.filled(5, 0.0)
    for eater, tons in due {
      total[eater] += tons
      for food in 0..5 {
        next[food] += tons * 1.2 * F64(bay.web.share(eater, food)) / 1000.0
      }
    }

    due = next
  }

  // The rounds give an answer only if they die away.
  if due.sum() > 1e-12 { return }
  tons = behind_a_ton(bay, caught) else panic("the rounds died away")
  for group in 0..5 { expect tons[group].is_near(total[group], 1e-8) }
}
