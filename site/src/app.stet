import widgets/dialog { ConfirmDialog }
import widgets/toasts { ToastList }
import widgets/tooltips { Tooltips }
import ./chart { Chart }
import ./inspector { Inspector }
import ./toolbar { Toolbar }

view Page() {
  <div class="app">
    <Toolbar/>
    <main>
      <Chart/>
      <Inspector/>
    </main>
    <ConfirmDialog/>
    <ToastList/>
    <Tooltips/>
  </div>
}
