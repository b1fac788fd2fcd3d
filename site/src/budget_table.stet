// Every group's budget side by side, to sort or to download.
import browser
import icons { Icon }
import extra/data_table { Footer, Table, column }
import ./budget_csv
import ./budget_panel { Verdict }
import ./budget_rows { Column, Row, field_of }
import ./controls { GroupLink }
import ./figures { rounded }
import ./session
import ./support { Source, never_enough }

live rows = session.bay.positions().map(at => {
  Row.of(at, session.bay.groups[at], session.levels[at], session.budgets[at], session.supports[at])
})

pub view BudgetTable() {
  live columns = Column.all.map(it => column(it.name, it.title))
    + session.sources.map(source => column(field_of(source), "{source.title} a ton"))
  live table = data_table.table(@rows, row => row.name, @columns, default_sort: "-level")

  <div class="sheet" class.wide={session.sources.size > 1}>
    <header>
      <p class="muted">
        "Living weight is in tons. What's produced, eaten and caught is in tons a year."
      </p>
      <button class="small" on.click={download()}><Icon name={icons.sheet}/>"Download CSV"</button>
    </header>
    <Table
      table={@table}
      label="Budgets"
      empty="There are no groups yet."
      cards={false}
      class="pin-first"
    >
      view cell(row, field) { <Cell row={row} field={field}/> }
    </Table>
    if @table.page_count > 1 { <Footer table={@table}/> }
  </div>
}

view Cell(row: Row, field: Str) {
  account = session.budgets.get(row.at) else return

  match Column.from_name(field) {
    some(:name) => <GroupLink at={row.at} name={row.name}/>
    some(:level) => "{figures.level(row.level)}"
    some(:weight) => "{row.weight.map(figures.exact) else ""}"
    some(:produced) => "{rounded(row.produced)}"
    some(:eaten) => "{rounded(row.eaten)}"
    some(:caught) => "{rounded(row.caught)}"
    some(:used) => "{figures.used(account)}"
    some(:is_overdrawn) => <Verdict budget={account}/>
    none => {
      source = Source.all.first_where(it => field_of(it) == field)
        else panic("the other columns are the sources'")
      "{session.supports[row.at].map(it => rounded(it.tons_from(source))) else never_enough}"
    }
  }
}

fn download() {
  text = budget_csv.to_text(@rows, session.supports, session.sources)
  Files.download(File([text], "{session.bay.name}.csv"))
}
