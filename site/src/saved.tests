import ./bay { Refusal }
import ./examples { Example }

test "a bay reads back as it was saved" (example: Example) {
  expect from_text(to_text(example.load())) == example.load()
}

fn edited(from: Str, to: Str) -> Text { Example.textbook_chain.file.replace(from, to) }

test "a file that breaks a rule is refused, with the reason" {
  expect from_text(edited(`"Anchovies": 100`, `"Anchovies": 99.9`)) fails BadFile {
    reason: "The diet of Tuna doesn't total 100%.",
  }

  expect from_text(edited(`"Anchovies": 100`, `"Tuna": 100`)) fails BadFile {
    reason: "Some animal's food never leads back to plant life.",
  }

  expect from_text(edited(`"Tuna": 5`, `"Sharks": 5`)) fails BadFile {
    reason: "It has no group called Sharks.",
  }

  expect from_text(edited("Seiners", "Tuna")) fails BadFile {
    reason: "Two of its boxes have the same name.",
  }

  expect from_text(edited("large_fish", "seaweed")) fails BadFile {
    reason: "Tuna is plant life, but has a diet.",
  }

  expect from_text(edited(`"appetite": 5,`, "")) fails BadFile {
    reason: "Tuna needs an appetite and a diet.",
  }

  expect from_text(edited("2000", "-1")) fails BadFile { .. }
  expect from_text("hello") fails BadFile { .. }
}

test "the fullest bay that can be drawn can be opened again" {
  var bay = Example.textbook_chain.load()
  while bay.nodes().size < max_boxes { bay.add_group(:krill, 0, 0) }

  expect bay.add_fleet(0) fails Refusal.full
  expect bay.add_group(each(Kind.seaweed, Kind.detritus), none, 0) fails Refusal.full
  expect from_text(to_text(bay)) == bay

  var crowded = SavedBay.of(bay)
  crowded.fleets.push(SavedFleet { name: "One more", catches: Map(), across: 0 })
  expect crowded.load() fails BadFile { reason: "It has more than 40 boxes." }
}

test "any name is saved as it's written" {
  var bay = Example.textbook_chain.load()
  bay.rename(:group(2), each(`"Sprats" \\ {fry}`, "tuna", "__proto__", "7", "鰯 🐟", "a\tb"))
  expect from_text(to_text(bay)) == bay
}

test "a diet and its share from outside total 100%, and the diet has to lead to plants" {
  tuna = `{"Anchovies": 100}`
  bay = from_text(edited(tuna, `{"Anchovies": 40}, "outside": 60`))
  expect bay.web.diets[3]?.shares == [0, 0, 400, 0, 600] and from_text(to_text(bay)) == bay

  expect from_text(edited(tuna, `{"Anchovies": 100}, "outside": 0.1`)) fails BadFile {
    reason: "The diet of Tuna doesn't total 100%.",
  }

  expect from_text(edited(tuna, `{}, "outside": 100`)) fails BadFile {
    reason: "Some animal's food never leads back to plant life.",
  }

  expect from_text(edited(`"growth": 50`, `"growth": 50, "outside": 10`)) fails BadFile {
    reason: "Phytoplankton is plant life, but has a diet.",
  }
}

test "a box that's called Outside the bay is saved apart from the food from outside" {
  var bay = Example.textbook_chain.load()
  bay.rename(:group(2), each("Outside the bay", "outside"))
  bay.join(bay.web.outside(), :group(3))
  expect from_text(to_text(bay)) == bay
}

test "detritus is saved with no figures, and what's undigested is saved even without it" {
  var bay = Example.textbook_chain.load()
  expect bay.groups[3].undigested == 20
  bay.set_undigested(3, each(0, 20, 33.3, 100))
  expect from_text(to_text(bay)) == bay

  bay.add_group(:detritus, none, 500)
  expect from_text(to_text(bay)) == bay
  expect json.encode(SavedBay.of(bay))
    .contains(`{"name":"Detritus","kind":"detritus","across":500}`)
}

test "only detritus may lack a weight or a growth rate, and it can't have a diet" {
  expect from_text(edited(each(`"weight": 25,`, `"growth": 0.5,`), "")) fails BadFile {
    reason: "Tuna needs a weight and a growth rate.",
  }

  expect from_text(edited("large_fish", "detritus")) fails BadFile {
    reason: "Tuna is dead matter, but has a diet.",
  }

  expect from_text(edited(`"weight": 25,`, `"weight": 25, "undigested": 100.1,`)) fails BadFile {
    ..,
  }
}

test "a file with two boxes of detritus, or a catch of it, is refused with that reason" {
  text = edited(`"groups": [`, `"groups": [{"name": "Mud", "kind": "detritus", "across": 0},`)
  expect from_text(text).has_detritus()
  expect from_text(text.replace("phytoplankton", "detritus")) fails BadFile {
    reason: "It has more than one detritus box.",
  }

  expect from_text(text.replace(`"Tuna": 5`, each(`"Mud": 5`, `"Mud": 0`))) fails BadFile {
    reason: "It has a catch of detritus, which fleets can't catch.",
  }
}
