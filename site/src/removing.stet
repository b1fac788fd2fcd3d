// Takes the selected box out of the bay, asking first if others would starve without it.
import widgets/dialog
import ./bay { Bay }
import ./groups { Node }
import ./session

pub action remove_selected() {
  skip if running

  node = session.selected else return
  asked_about = copy session.bay
  starving = would_starve(asked_about, node)
  if not starving.is_empty() {
    is_sure = await dialog.confirm(
      "Remove {asked_about.name_of(node)} and {starving.size.with_noun("other group", "other groups")}?",
      detail: "No food would lead back to plant life for: {starving.join(", ")}.",
      accept: "Remove them",
      is_destructive: true,
    )

    // Another tab may have changed the bay while the question was open.
    if not is_sure or session.bay != asked_about { return }
  }

  session.change(work => work.remove(node))
}

fn would_starve(bay: Bay, node: Node) -> List<Text> {
  :group(gone) = node else return []
  survivors = bay.web.survivors(gone)
  bay.positions()
    .filter(at => at != gone and not survivors.has(at))
    .map(at => "{bay.groups[at].name}")
}
