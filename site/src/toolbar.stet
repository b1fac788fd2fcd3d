// The bar along the top of the page.
import icons { Icon }
import ./adding { AddDialog }
import ./bay_menu { BayMenu }
import ./controls { IconButton }
import ./help { HelpDialog }
import ./pictures { Picture }
import ./session

pub view Toolbar(children: view()) {
  var is_adding = false
  var is_helping = false

  <header>
    <h1><Picture kind={:small_fish}/>"Marine Food Web Budget"</h1>
    children()
    <div class="row">
      <BayMenu/>
      <IconButton
        icon={icons.undo_2}
        label="Undo"
        disabled={not session.can_undo}
        on.click={session.undo()}
      />
      <IconButton
        icon={icons.redo_2}
        label="Redo"
        disabled={not session.can_redo}
        on.click={session.redo()}
      />
      <IconButton
        icon={icons.circle_question_mark}
        label="How it works"
        on.click={@is_helping = true}
      />
      <button class="primary" on.click={@is_adding = true}><Icon name={icons.plus}/>"Add"</button>
    </div>
  </header>
  if @is_helping { <HelpDialog on.close={@is_helping = false}/> }
  if @is_adding { <AddDialog on.close={@is_adding = false}/> }
}
