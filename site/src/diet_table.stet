// Every diet side by side, as a textbook prints them.
import fields
import extra/data_table { Footer, Table, column }
import ./controls { GroupLink }
import ./figures
import ./session

data Row { at: Size, name: Text, shares: List<Int> }
Row is fields.Fields

pub view DietTable() {
  live rows = session.bay.positions().filter_map(at => row_of(at))
  live foods = (session.bay.positions() + [session.bay.web.outside()]).filter(
    food => @rows.any(row => row.shares[food] > 0)
  )

  // A food's column is named by its position.
  live columns = [column("name", "Eater")]
    + @foods.map(
      food => column("{food}", session.bay.name_of_food(food), numeric: true, has_data: false)
    )
    + [column("total", "Total", numeric: true, has_data: false)]
  live table = data_table.table(@rows, row => row.name, @columns)

  <div class="sheet">
    <header>
      <p class="muted">"Each row is one eater's diet. Choose its name to change the shares."</p>
    </header>
    <Table
      table={@table}
      label="Diets"
      empty="There are no animals yet."
      cards={false}
      class="pin-first"
    >
      view cell(row, field) { <Cell row={row} field={field}/> }
    </Table>
    if @table.page_count > 1 { <Footer table={@table}/> }
  </div>
}

view Cell(row: Row, field: Str) {
  if field.to_int() is some(food) {
    share = row.shares.get(food) else return
    if share > 0 {
      <span class="share" style.--strength="{10 + share / 25}%">{figures.share(share)}</span>
    }
  } else if field == "total" {
    <b>{figures.share(row.shares.sum())}</b>
  } else {
    <GroupLink at={row.at} name={row.name}/>
  }
}

fn row_of(at: Size) -> Row? {
  Row { at, name: session.bay.groups[at].name, shares: (try session.bay.web.diets[at]).shares }
}
