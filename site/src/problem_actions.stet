// A teacher's buttons for editing, publishing, closing and deleting a problem.
import calls
import icons { Icon }
import router
import widgets/dialog
import widgets/menus
import ../../src/authoring { Written }
import ../../src/problem { Status }
import ../../src/reports { Report }

pub view ProblemActions(written: Written, is_started: Bool) {
  live decision = calls.deciding_on(written)

  fn set_status(status: Status) { await Server.authoring.set_status(@decision.seen, status) }

  fn delete() {
    question = "Delete “{written.sheet.title}” and its hints?"
    if await dialog.confirm(question, accept: "Delete it", is_destructive: true) {
      await Server.authoring.delete(@decision.seen)
      router.replace("/teach")
    }
  }

  <div class="row">
    <a class="button" href="/teach/{written.id}/edit"><Icon name={icons.pencil}/>"Edit"</a>
    match written.status {
      :draft => <button class="primary" on.click={await set_status(:open)}>"Publish"</button>
      :open => <button on.click={await set_status(:closed)}>"Close problem"</button>
      :closed => <button on.click={await set_status(:open)}>"Reopen"</button>
    }
    if not is_started {
      <menus.Menu class="icon" aria-label="More actions">
        view label() { <Icon name={icons.ellipsis}/> }
        if written.status != :draft {
          <menus.MenuItem on.click={await set_status(:draft)}>
            "Make it a draft again"
          </menus.MenuItem>
        }
        <menus.MenuItem on.click={await delete()}>"Delete"</menus.MenuItem>
      </menus.Menu>
    }
  </div>
}

pub view StatusBadge(report: Report) {
  match report.status {
    :draft => <span class="badge">"Draft"</span>
    :open => match report.schedule?.phase {
      some(:waiting) => <span class="badge"><Icon name={icons.clock}/>"Scheduled"</span>
      some(:running) | none => <span class="badge primary">"Open"</span>
      some(:past) => <span class="badge"><Icon name={icons.clock}/>"Past due"</span>
    }
    :closed => <span class="badge"><Icon name={icons.lock}/>"Closed"</span>
  }
}
