// Sends each person to their own first screen.
import router
import ../../src/account
import ./layout { Shell }

view HomeScreen() at "/" in Shell {
  live me = await Server.account.profile()

  task go_on {
    if @me.role is :student { router.replace("/problems") } else { router.replace("/teach") }
  }

  <p class="sr-only">"Opening the problems…"</p>
}
