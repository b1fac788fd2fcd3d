import test_tabs { BrowserTab, css, open_blank_tab, open_tab, wait }
import ./helpers { enter, open_at }

with test_tabs

const use_a_point = "Use a point for decimals, as in 0.8."

// Makes an entry, and returns what the page then says about it.
fn answer_to(tab: BrowserTab, field: Str, typed: Str) -> Text {
  wait(1m)  // Any earlier answer goes.
  enter(tab, field, typed)
  tab.texts(css(".toast")).join(" ").replace("×", "").trim()
}

test "a share may have one percent sign, and no other figure may" {
  tab = open_at("Seals")
  for (typed, herring, cod) in [("40%", "40", "60"), ("25 %", "25", "75")] {
    expect answer_to(tab, "Share of Herring", typed) == ""
    expect tab.value("Share of Herring") == herring and tab.value("Share of Cod") == cod
    expect tab.attribute("Pin Herring", "aria-pressed") == "true"
  }

  expect answer_to(tab, "Share of Herring", "40%%").starts_with("Share of Herring has to be")
  expect answer_to(tab, "Living weight", "20%").starts_with("Living weight has to be")
  expect tab.value("Share of Herring") == "25" and tab.value("Living weight") == "20"
}

test "a decimal comma is refused as one, and a comma still marks thousands" {
  tab = open_at("Seals")
  expect answer_to(tab, "Growth rate", "0,8") == use_a_point
  expect answer_to(tab, "Share of Herring", "12,5") == use_a_point
  expect tab.is_disabled("Undo")
  expect answer_to(tab, "Living weight", "1,500") == "" and tab.value("Living weight") == "1,500"
}

test "a name that's too long or blank is refused as that" {
  tab = open_at("Seals")
  expect answer_to(tab, "Name", "x".repeat(121)) == "That name is too long."
  expect answer_to(tab, "Name", " ") == "Enter a name."
  expect tab.value("Name") == "Seals" and tab.is_visible("Select Seals")
}

test "a phone's keyboard has a point, whatever its language" {
  (language, keyboard) = each(
    ("en-US", "decimal"),
    ("ja", "decimal"),
    ("de-CH", "decimal"),
    ("de", "text"),
    ("fr", "text"),
    ("en-ZA", "text"),
  )

  tab = open_blank_tab()
  tab.set_language(language)
  tab.visit("/")
  for (box, fields) in [("Seals", 5), ("Trawlers", 2)] {
    tab.press_in("Select {box}", "enter")
    expect tab.count(css("aside input[inputmode={keyboard}]")) == fields
  }
}
