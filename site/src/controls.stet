// Small controls that several panels share.
import icons { Icon }
import widgets/menus { Menu, MenuItem }
import ./entering { PanelButton }
import ./groups { Node }
import ./session

pub view IconButton(icon: icons.Drawing, label: Str, ...button) {
  <button type="button" class="ghost icon" aria-label={label} data-tip={label} ...>
    <Icon name={icon}/>
  </button>
}

pub view PanelIconButton(icon: icons.Drawing, label: Str, on.click, ...button) {
  <PanelButton class="ghost icon" aria-label={label} data-tip={label} on.click={on.click()} ...>
    <Icon name={icon}/>
  </PanelButton>
}

// Offers each food that `taker` could take, and doesn't yet.
pub view JoinMenu(title: Str, taker: Node) {
  live unjoined =
    session.bay.foods_for(taker).filter(food => not session.bay.is_joined(food, taker))

  <Menu class="small" disabled={@unjoined.is_empty()} on.mousedown={entering.wait_for_click(event)}>
    view label() { <Icon name={icons.plus}/> {title} }
    for food in @unjoined {
      <MenuItem on.click={session.change(work => work.join(food, taker))}>
        if taker == :group(food) { "Its own kind" } else { {session.bay.name_of_food(food)} }
      </MenuItem>
    }
  </Menu>
}

pub view GroupLink(at: Size, name: Str) {
  <button class="link" on.click={session.select(:group(at))}>{name}</button>
}
