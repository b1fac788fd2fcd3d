// The rows and columns that the table of budgets and its CSV share.
import fields
import ./budget { Budget, tons }
import ./groups { Amount, Group }
import ./support { Source, Support }

// Each is named for the field of Row that it sorts by. A column for each source comes after these.
pub table Column | title: Str | csv_title: Str {
  name           | "Group"    | "Group"
  level          | "Level"    | "Level"
  weight         | "Weight"   | "Living weight (t)"
  produced       | "Produced" | "Produced (t/yr)"
  eaten          | "Eaten"    | "Eaten (t/yr)"
  caught         | "Caught"   | "Caught (t/yr)"
  used           | "Used"     | "Part used"
  is_overdrawn   | "Verdict"  | "Overdrawn"
}

pub data Row {
  at: Size,
  name: Text,
  level: F64,
  weight: Amount?,
  produced: F64,
  eaten: F64,
  caught: F64,
  used: F64,
  is_overdrawn: Bool,
  behind: SortKeys,
}

pub Row is fields.Fields

pub fn Row.of(at: Size, group: Group, level: F64, account: Budget, support: Support?) -> Row {
  Row {
    at,
    name: group.name,
    level,
    weight: if group.kind.is_detritus() { none } else { group.weight },
    produced: tons(account.production),
    eaten: tons(account.predation),
    caught: tons(account.caught),
    used: account.used(),
    is_overdrawn: account.is_overdrawn(),
    behind: SortKeys.of(support),
  }
}

// The table sorts by named fields, and not by a list's items. So this has one for each source that
// gets a column, and budget_rows.tests checks that they match.
pub type SortKeys { plankton: F64, detritus: F64, outside: F64 }

pub SortKeys is fields.Fields

fn SortKeys.of(support: Support?) -> SortKeys {
  SortKeys {
    plankton: order_of(support, :plankton),
    detritus: order_of(support, :detritus),
    outside: order_of(support, :outside),
  }
}

// The table would put a none last, whichever way it's sorted.
fn order_of(support: Support?, source: Source) -> F64 {
  support.map(found => min(found.tons_from(source), F64.max_value())) else F64.infinity()
}

// The field of Row that a source's column sorts by.
pub fn field_of(source: Source) -> Text { "behind.{source.name}" }
