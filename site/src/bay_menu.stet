// The controls that start, open and save bays.
import browser
import icons { Icon }
import uploads { FileButton }
import widgets/dialog
import widgets/menus { Menu, MenuItem }
import widgets/toasts
import ./bay { Bay }
import ./controls { IconButton }
import ./examples { Example }
import ./saved
import ./session

// The fullest bay takes a fraction of this.
const most_file_bytes = 1_000_000

pub view BayMenu() {
  <Menu class="ghost">
    view label() { "New" <Icon name={icons.chevron_down}/> }
    <MenuItem on.click={open(Bay("My bay"))}>"Start an empty bay"</MenuItem>
    for example in Example.all {
      <MenuItem on.click={open(example.load())}>"Example: {example.label}"</MenuItem>
    }
  </Menu>
  <FileButton
    class="ghost icon"
    aria-label="Open a file"
    data-tip="Open a file"
    accept=".json"
    multiple={false}
    on.files={for file in value { open_file(file) }}
  >
    <Icon name={icons.folder_open}/>
  </FileButton>
  <IconButton icon={icons.download} label="Save to a file" on.click={save_file()}/>
}

fn save_file() {
  Files.download(File([saved.to_text(session.bay)], "{session.bay.name}.json"))
}

// The browser keeps one bay, and Undo doesn't outlast the page, so this asks before it replaces
// work.
action open(bay: Bay) {
  queue if running

  if bay == session.bay { return }
  is_own_work =
    not session.bay.nodes().is_empty() and Example.all.all(example => example.load() != session.bay)
  if is_own_work {
    is_sure = await dialog.confirm(
      "Replace {session.bay.name}?",
      detail: "Undo can bring it back for a while, but not after you leave this page or work in another tab. To keep it, save it to a file first.",
      accept: "Replace",
    )
    if not is_sure { return }
  }

  session.open(bay)
}

action open_file(file: File) {
  queue if running

  text = if Files.size(file) <= most_file_bytes { await Files.read_text(file) } else { none }
  bay = saved.from_text(text else return complain("It isn't a saved bay.")) catch problem {
    return complain(problem.reason)
  }

  open(bay)
}

fn complain(reason: Str) {
  toasts.show("That file couldn't be opened. {reason}", kind: :error, duration: 12s)
}
