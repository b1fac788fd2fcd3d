// The dialog that adds a box. An animal takes a second step, to choose its first food.
import icons
import widgets/dialog { Dialog }
import ./controls { IconButton }
import ./groups { Kind }
import ./pictures { Picture }
import ./session

pub view AddDialog(on.close) {
  var animal: Kind? = none

  fn add_group(kind: Kind, food: Size?) {
    session.change(work => work.add_group(kind, food))
    on.close()
  }

  fn add_fleet() {
    session.change(work => work.add_fleet())
    on.close()
  }

  <Dialog class="adding" aria-label="Add to the bay" on.close={on.close()}>
    <header>
      <h2>
        if @animal is some(kind) {
          "What will the {kind.label.lower_ascii()} eat?"
        } else {
          "Add to the bay"
        }
      </h2>
      <IconButton icon={icons.x} label="Cancel" on.click={on.close()}/>
    </header>
    if @animal is some(kind) {
      <p class="muted">"Choose a first food. You can join more to it afterward."</p>
      <div class="choices">
        for food, group in session.bay.groups key food {
          <Choice
            kind={group.kind}
            label={group.name}
            autofocus={food == 0}
            on.choose={add_group(kind, food)}
          />
        }
      </div>
    } else {
      is_barren = session.bay.groups.is_empty()
      <p class="muted">
        if is_barren {
          "Begin with plant life or detritus, since every animal needs something to eat."
        } else {
          "Each comes with rough figures, for you to rename and change."
        }
      </p>
      <div class="choices">
        for kind in Kind.all {
          if kind.is_detritus() and session.bay.has_detritus() { continue }
          <Choice
            kind={kind}
            label={kind.label}
            autofocus={kind == :phytoplankton}
            disabled={is_barren and kind.is_animal()}
            on.choose={if kind.is_animal() { @animal = kind } else { add_group(kind, none) }}
          />
        }
        <Choice kind={none} label="Fishing fleet" on.choose={add_fleet()}/>
      </div>
    }
  </Dialog>
}

// The second half of a double click would land on a choice that the person hasn't seen yet.
view Choice(kind: Kind?, label: Str, on.choose, ...button) {
  <button type="button" class="ghost" on.click={if event.click_count < 2 { on.choose() }} ...>
    <Picture kind={kind}/>{label}
  </button>
}
