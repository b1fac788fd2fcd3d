import widgets/dialog { ConfirmDialog }
import widgets/tabs { Panel, Tabs }
import widgets/toasts { ToastList }
import widgets/tooltips { Tooltips }
import ./budget_table { BudgetTable }
import ./chart { Chart }
import ./diet_table { DietTable }
import ./inspector { Inspector }
import ./keys
import ./presses
import ./toolbar { Toolbar }

table Display | label: Str {
  chart       | "Food web"
  budgets     | "Budgets"
  diets       | "Diets"
}

view Page() {
  var display = Display.chart

  <div class="app" on.mount={presses.listen()} on.keydown={keys.press(event)}>
    <Toolbar>
      <Tabs
        id="display"
        aria-label="Views"
        items={Display.all}
        selected={@display}
        on.select={@display = value}
      >
        view label(tab) { {tab.label} }
      </Tabs>
    </Toolbar>
    <main>
      <Panel id="display">
        match @display {
          :chart => <Chart/>
          :budgets => <BudgetTable/>
          :diets => <DietTable/>
        }
      </Panel>
      <Inspector/>
    </main>
    <ConfirmDialog/>
    <ToastList/>
    <Tooltips/>
  </div>
}
