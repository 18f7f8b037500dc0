// A student's first screen.
import ../../src/study
import ./layout { Shell }

view ProblemSetScreen() at "/" in Shell {
  live cards = await Server.study.problem_set()

  <title>"Problem set"</title>
  <h1>"Problem set"</h1>
  if @cards.is_empty() {
    <div class="empty">
      <h2>"No problems yet"</h2>
      <p>"They'll appear here as soon as your teacher publishes them."</p>
    </div>
  }
  <ul class="list">
    for card in @cards { <li>{card.title}</li> }
  </ul>
}
