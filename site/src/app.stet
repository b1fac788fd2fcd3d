import widgets/dialog { ConfirmDialog }
import widgets/toasts { ToastList }
import widgets/tooltips { Tooltips }
import ./chart { Chart }
import ./dragging
import ./inspector { Inspector }
import ./toolbar { Toolbar }

view Page() {
  <div class="app" on.keydown.escape={dragging.back_out()}>
    <Toolbar/>
    <main>
      <Chart/>
      <Inspector/>
    </main>
    <ConfirmDialog/>
    <ToastList/>
    <Tooltips/>
  </div>
}
