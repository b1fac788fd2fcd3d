// How numbers are written for people.
import unicode
import ./budget { Budget }
import ./diet { Percent }
import ./groups { Amount }

// The float nearest to 3.045 is just below it. This lifts such a half, so that it rounds up as it
// would on paper.
const nudge = 1.000_000_000_000_001

// Not far past these, a float overflows or loses digits. The first leaves room for 1e300 itself to
// come out a little high.
pub const most_printed = 1.001e300
const least_printed = 1e-300

// The largest Percent and the step between two, as figures that are typed.
pub const most_percent: Amount = 100
pub const percent_step: Amount = 0.1

// Writes a worked-out figure to three significant digits, or to the nearest whole if that's finer.
pub fn rounded(number: F64) -> Text {
  if number < 0.0 { return "−{rounded(-number)}" }
  if number < least_printed { return "0" }
  if number > most_printed { return "over 1e300" }

  exponent = number.log10().floor().to_int_clamped()
  if not (-90 <= exponent < 15) {
    return "{(number / 10.0.powi(exponent)).to_fixed(2)}e{exponent}"
  }

  tidy((number * nudge).to_fixed(max(2 - exponent, 0)))
}

// Writes a figure that someone entered, with all of its digits.
pub fn exact(amount: Amount) -> Text { tidy(amount.text()) }

// Reads a figure as `exact` writes it. A comma has to mark thousands, so "0,800" isn't taken
// for 800.
pub fn read_exact(typed: Str) -> Amount? {
  (digits, fraction) = unicode.trim(typed).cut('.')
  whole = if digits.is_empty() and (fraction else "") != "" {
    0
  } else {
    try digits.replace(",", "").parse_digits(10)
  }

  if digits.has(',') and digits != whole.with_commas() { return none }
  Amount.read("{whole}.{fraction else "0"}")
}

// Writes a percent with no sign.
pub fn exact_percent(percent: Percent) -> Text { tidy(percent.text()) }

// A percent may end with one percent sign.
pub fn read_percent(typed: Str) -> Percent? {
  figure = try read_exact(unicode.trim(typed).strip_suffix("%") else typed)
  if figure > most_percent or figure.units % percent_step.units != 0 { return none }
  Percent.units(figure.units / percent_step.units)
}

// Whether a figure has a comma that doesn't mark thousands, whatever else may be wrong with it.
pub fn has_stray_comma(typed: Str) -> Bool {
  kept = typed.bytes.filter(byte => byte.is_digit() or byte is ',' | '.')
  (digits, fraction) = kept.cut('.')
  if fraction is some(places) and places.has(',') { return true }

  (first, some(others)) = digits.cut(',') else return false
  not (1 <= first.size <= 3) or first[0] == '0' or others.split(',').list().any(it => it.size != 3)
}

pub fn level(number: F64) -> Text {
  if number < 1000.0 { (number * nudge).to_fixed(2) } else { rounded(number) }
}

pub fn share(tenths: Int) -> Text { "{exact_percent(Percent.units(tenths))}%" }

// Writes the part of production that's taken. Only a budget that balances exactly reads "100%".
pub fn used(budget: Budget) -> Text {
  percent = (budget.used() * 100.0).round()
  if percent == 100.0 and budget.spare() != 0 {
    return if budget.is_overdrawn() { ">100%" } else { "<100%" }
  }

  if percent == 0.0 and budget.used() > 0.0 { return "<1%" }
  if percent > 999.0 { ">999%" } else { "{rounded(percent)}%" }
}

// Adds commas, and drops the zeros that end a fraction.
fn tidy(decimal: Str) -> Text {
  (digits, fraction) = decimal.cut('.')
  var places = fraction else ""
  while places.strip_suffix("0") is some(shorter) { places = shorter }

  whole = (digits.to_int() else panic("a decimal begins with digits")).with_commas()
  if places.is_empty() { whole } else { "{whole}.{places}" }
}

expect [0.0, 0.000_123_4, 2.5, 99.96, 1234.5678, -40.0, 3.21e20].map(rounded)
  == ["0", "0.000123", "2.5", "100", "1,235", "−40", "3.21e20"]

expect exact(12_000.250) == "12,000.25"
expect share(1000) == "100%" and share(5) == "0.5%"

expect [0, 1, 500, 999, 1000, 1001, 50_000].map(predation => used(Budget {
  production: 1000,
  predation,
  caught: 0,
})) == ["0%", "<1%", "50%", "<100%", "100%", ">100%", ">999%"]

expect [0, 1].map(predation => used(Budget { production: 0, predation, caught: 0 }))
  == ["0%", ">999%"]

expect read_exact(" 12,000.25 ") == 12_000.25 and read_exact(".5") == 0.5
expect read_exact("250\u{a0}") == 250
expect read_exact(each("", ".", "0,800", "1,5", "-1", "1e3", "0.0001", "lots")) is none
expect read_percent(" 12.500 % ") == 12.5 and read_percent("0") == 0 and read_percent("100") == 100
expect read_percent(each("%", "12.05", "100.1", "-1", "5%%")) is none
expect [2.0, 3.045, 1001.0].map(level) == ["2.00", "3.05", "1,001"] and rounded(1.005) == "1.01"
