// A teacher's controls for filling a set, and publishing what's in it.
import calls
import icons { Icon }
import widgets/menus
import ../../src/reports { Report }
import ../../src/sets { Placement, Planned }

pub view MoveMenu(report: Report, sets: List<Planned>, ...menus.Menu) {
  live set_id = report.schedule?.set_id
  live decision = calls.deciding_on(Placement { problem_id: report.id, set_id: @set_id })

  fn move_to(id: Text?) { await Server.sets.move_problem(@decision.seen, id) }

  <menus.Menu aria-label="Move {report.title} to a set" popup_class="set-menu" ...>
    view label() { <Icon name={icons.folder_input}/>"Move" }
    <menus.RadioItem checked={@set_id is none} on.click={await move_to(none)}>
      "No set"
    </menus.RadioItem>
    for set in sets.sorted_by(it => it.plan.due) {
      <menus.RadioItem checked={@set_id == set.id} on.click={await move_to(set.id)}>
        {set.plan.name}
      </menus.RadioItem>
    }
  </menus.Menu>
}

pub view PublishDrafts(set: Planned) {
  live decision = calls.deciding_on(set)

  if not set.draft_ids.is_empty() {
    <button on.click={await Server.sets.publish_drafts(@decision.seen)}>
      "Publish {set.draft_ids.size.with_noun("draft", "drafts")}"
    </button>
  }
}
