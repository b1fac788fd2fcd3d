import test_tabs { BrowserTab, css, open_blank_tab, open_tab, wait }
import ./helpers { add_box, enter, open_at, select_box }

with test_tabs

const use_a_point = "Use a point for decimals, as in 0.8."

// Makes an entry, and returns what the page then says about it.
fn answer_to(tab: BrowserTab, field: Str, typed: Str) -> Text {
  wait(1m)  // Any earlier answer goes.
  enter(tab, field, typed)
  tab.texts(css(".toast")).join(" ").replace("×", "").trim()
}

test "a share may have one percent sign, and a weight may not" {
  tab = open_at("Seals")
  for (typed, herring, cod) in [("40%", "40", "60"), ("25 %", "25", "75")] {
    expect answer_to(tab, "Share of Herring", typed) == ""
    expect tab.value("Share of Herring") == herring and tab.value("Share of Cod") == cod
    expect tab.attribute("Pin Herring", "aria-pressed") == "true"
  }

  expect answer_to(tab, "Share of Herring", "40%%").starts_with("Share of Herring has to be")
  expect answer_to(tab, "Living weight", "20%").starts_with("Living weight has to be")
  expect tab.value("Share of Herring") == "25" and tab.value("Living weight") == "20"
}

test "a decimal comma is refused as one, and a comma still marks thousands" {
  tab = open_at("Seals")
  expect answer_to(tab, "Growth rate", "0,8") == use_a_point
  expect answer_to(tab, "Share of Herring", "12,5") == use_a_point
  expect tab.is_disabled("Undo")
  expect answer_to(tab, "Living weight", "1,500") == "" and tab.value("Living weight") == "1,500"
}

test "a name that's too long or blank is refused as that" {
  tab = open_at("Seals")
  expect answer_to(tab, "Name", "x".repeat(121)) == "That name is too long."
  expect answer_to(tab, "Name", " ") == "Enter a name."
  expect tab.value("Name") == "Seals" and tab.is_visible("Select Seals")
}

test "a phone's keyboard has a point, whatever its language" {
  (language, keyboard) = each(
    ("en-US", "decimal"),
    ("ja", "decimal"),
    ("de-CH", "decimal"),
    ("de", "text"),
    ("fr", "text"),
    ("en-ZA", "text"),
  )

  tab = open_blank_tab()
  tab.set_language(language)
  tab.visit("/")
  for (box, fields) in [("Seals", 5), ("Trawlers", 2)] {
    select_box(tab, box)
    expect tab.count(css("aside input[inputmode={keyboard}]")) == fields
  }
}

type Figure = reads(shown: Text, size: Int) | has_stray_comma | is_otherwise_wrong

const typed_figures: List<(Text, Figure)> = [
  ("12.5", :reads("12.5", 13)),
  ("1,500", :reads("1,500", 1500)),
  ("1,234,567.8", :reads("1,234,567.8", 1_234_568)),
  ("12,5", :has_stray_comma),
  ("0,800", :has_stray_comma),
  (",500", :has_stray_comma),
  ("1234,567", :has_stray_comma),
  ("1.500,250", :has_stray_comma),
  ("1,500.0001", :is_otherwise_wrong),
  ("-1,500", :is_otherwise_wrong),
  ("99,999,999,999,999,999,999", :is_otherwise_wrong),
  ("%5", :is_otherwise_wrong),
  ("", :is_otherwise_wrong),
]

test "each field takes what it should, and gives the true reason for anything else" {
  set_time_limit(120s)
  (box, field, most) = each(
    ("Seals", "Living weight", 1_000_000_000),
    ("Seals", "Growth rate", 10_000),
    ("Seals", "Appetite", 10_000),
    ("Seals", "Undigested", 100),
    ("Seals", "Share of Cod", 100),
    ("Trawlers", "Catch of Cod", 1_000_000_000),
  )

  tab = open_tab("/")
  if field == "Undigested" { add_box(tab, "Detritus") }
  select_box(tab, box)
  for (typed, figure) in typed_figures {
    for sign in ["", "%", "\u{a0}% ", "%%"] {
      is_sign_allowed = sign == "" or (most == 100 and sign != "%%")
      before = tab.value(field)
      answer = answer_to(tab, field, "{typed}{sign}")
      match figure {
        :reads(shown, size) if is_sign_allowed and size <= most =>
          expect answer == "" and tab.value(field) == shown
        :has_stray_comma => expect answer == use_a_point and tab.value(field) == before
        else => expect answer.starts_with("{field} has to be from") and tab.value(field) == before
      }
    }
  }
}

test "either name field takes up to 120 bytes, and gives the true reason for anything else" {
  tab = open_tab("/")
  field = each("Name", "Name of the bay")
  if field == "Name" { select_box(tab, "Seals") }
  for space in ["", " ", "\u{a0}", "\u{3000} "] {
    for (letter, most) in [("x", 120), ("ж", 60)] {
      name = letter.repeat(most)
      expect answer_to(tab, field, "{space}{name}{space}") == ""
      expect answer_to(tab, field, "{name}{letter}{space}") == "That name is too long."
      expect answer_to(tab, field, space) == "Enter a name."
      expect tab.value(field) == name
    }
  }
}
