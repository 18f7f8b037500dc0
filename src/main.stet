// Starts the server, which embeds the built page. Its settings are HOST, PORT, HOSTS, DATA,
// STET_BEHIND_PROXY, ADMIN_EMAIL, ADMIN_PASSWORD and those in mail_settings.stet.

import calls
import cores
import settings
import system
import server/backend
import server/built_page
import server/compression
import server/config
import server/earlier_pages
import server/http
import server/private_rows
import server/saved_state
import ./access
import ./answering
import ./authoring
import ./buying
import ./people
import ./privacy  // so that its claims are proved
import ./rechecking
import ./routes
import ./state { database }
import ./write_privacy  // so that its claims are proved

// Only these functions can look inside a saved hint or answer.
claim never uses private_rows.read_as except [access.bought_hint, access.any_hint, access.answer]

// Comparing a secret with a guess gives it away too, so only these may, which have the pause.
claim never uses access.is_answer except [answering.try_answer, rechecking.check_again]

claim never uses private_rows.Private.new except [
  access.is_answer,
  authoring.add_draft,
  authoring.update,
  state.State.rules,
]

// State.rules can't see what a student was shown, so the claims about that are on these three
// mutations. No other may sell a hint or bank points, or call them with an offer of its own making.
claim never uses state.State.save_work except [
  buying.buy_hint,
  answering.try_answer,
  rechecking.check_again,
]

claim never uses calls.Seen.of

fn main() {
  system.private_file_modes()  // so that this machine's other users can't read what it saves
  host = settings.host("HOST") else "127.0.0.1"
  port = settings.port("PORT") else 8080
  routes.config().validate(host)  // so that a bad setting stops it before it upgrades the data
  var page = built_page.load()
  with saved_state.Store = database.open(state.store_options) {
    // After a deploy, a returning visitor then downloads only what has changed in the scripts.
    earlier_pages.remember(edit page, database.upload_folder().path)
    people.add_first_admin()

    // Up to four cores serve requests. They share what's provided above, and each has its own
    // copy of anything that's created inside this call (stet doc SERVICE.cores).
    cores.each(config.core_count(port), _ => {
      http.serve(
        host,
        port,
        routes.config(),
        routes.identify,
        backend.error_response,
        store: database.upkeep(),
        router => {
          routes.add(edit router)

          router.public_page("GET /*", page)
          router.health("/healthz", () => true)
        },
        order: compression.Gzipped(),
      )
    })
  }
}
