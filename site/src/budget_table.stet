// Every group's budget side by side, to sort or to take to a spreadsheet.
import browser
import csv
import fields
import icons { Icon }
import extra/data_table { Footer, Table, column }
import ./budget { tons }
import ./budget_panel { Verdict }
import ./controls { GroupLink }
import ./figures { most_printed, rounded }
import ./groups { Amount, to_float }
import ./session
import ./support { Source, Support, never_enough }

data Row {
  at: Size,
  name: Text,
  level: F64,
  weight: Amount?,
  produced: F64,
  eaten: F64,
  caught: F64,
  used: F64,
  is_overdrawn: Bool,
  // These three are only for sorting, and are named for their sources.
  plankton: F64,
  detritus: F64,
  outside: F64,
}

Row is fields.Fields

live rows = session.bay.positions().map(at => row_of(at))

pub view BudgetTable() {
  live columns = [
    column("name", "Group"),
    column("level", "Level"),
    column("weight", "Weight"),
    column("produced", "Produced"),
    column("eaten", "Eaten"),
    column("caught", "Caught"),
    column("used", "Used"),
    column("is_overdrawn", "Verdict"),
  ] + session.sources.map(source => column(source.name, "{source.title} a ton"))
  live table = data_table.table(@rows, row => row.name, @columns, default_sort: "-level")

  <div class="sheet" class.wide={session.sources.size > 1}>
    <header>
      <p class="muted">
        "Living weight is in tons. What's produced, eaten and caught is in tons a year."
      </p>
      <button class="small" on.click={download()}><Icon name={icons.sheet}/>"Download CSV"</button>
    </header>
    <Table
      table={@table}
      label="Budgets"
      empty="There are no groups yet."
      cards={false}
      class="pin-first"
    >
      view cell(row, field) { <Cell row={row} field={field}/> }
    </Table>
    if @table.page_count > 1 { <Footer table={@table}/> }
  </div>
}

view Cell(row: Row, field: Str) {
  account = session.budgets.get(row.at) else return

  match field {
    "name" => <GroupLink at={row.at} name={row.name}/>
    "level" => "{figures.level(row.level)}"
    "weight" => "{row.weight.map(figures.exact) else ""}"
    "produced" => "{rounded(row.produced)}"
    "eaten" => "{rounded(row.eaten)}"
    "caught" => "{rounded(row.caught)}"
    "used" => "{figures.used(account)}"
    "is_overdrawn" => <Verdict budget={account}/>
    else => {
      source = Source.from_name(field) else panic("the other columns are the sources'")
      "{session.supports[row.at].map(it => rounded(it.tons_from(source))) else never_enough}"
    }
  }
}

fn row_of(at: Size) -> Row {
  (group, account) = (session.bay.groups[at], session.budgets[at])
  behind = session.supports[at]
  Row {
    at,
    name: group.name,
    level: session.levels[at],
    weight: if group.kind.is_detritus() { none } else { group.weight },
    produced: tons(account.production),
    eaten: tons(account.predation),
    caught: tons(account.caught),
    used: account.used(),
    is_overdrawn: account.is_overdrawn(),
    plankton: order_of(behind, :plankton),
    detritus: order_of(behind, :detritus),
    outside: order_of(behind, :outside),
  }
}

// The table would put a none last, whichever way it's sorted.
fn order_of(behind: Support?, source: Source) -> F64 {
  behind.map(found => min(found.tons_from(source), F64.max_value())) else F64.infinity()
}

fn download() {
  var writer = csv.Writer.for_people(',')
  headings: List<Text> = [
    "Group",
    "Level",
    "Living weight (t)",
    "Produced (t/yr)",
    "Eaten (t/yr)",
    "Caught (t/yr)",
    "Part used",
    "Overdrawn",
  ]
  writer.write_row(headings + session.sources.map(source => "{source.title} per ton (t)"))
  for row in @rows {
    writer.write_cell(row.name)
    writer.write_cell(plain(row.level))
    writer.write_cell(row.weight.map(weight => plain(to_float(weight))) else "")
    for number in [row.produced, row.eaten, row.caught] { writer.write_cell(plain(number)) }

    writer.write_cell(if row.produced > 0.0 { plain(row.used) } else { "" })
    writer.write_cell(if row.is_overdrawn { "yes" } else { "no" })
    for source in session.sources {
      writer.write_cell(
        session.supports[row.at].map(it => plain_support(it.tons_from(source))) else ""
      )
    }

    writer.end_row()
  }

  // The byte-order mark tells Excel that the text is UTF-8.
  Files.download(File(["\u{feff}{writer.take_text()}"], "{session.bay.name}.csv"))
}

fn plain(number: F64) -> Text { number.round_to(9).without_exponent() }

// Nine places would leave a small figure too few digits.
fn plain_support(number: F64) -> Text {
  if number > most_printed { return rounded(number) }
  if number < 0.001 { number.without_exponent() } else { plain(number) }
}
