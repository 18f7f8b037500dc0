// A teacher's first screen, with every problem and the hints that need another look.
import icons { Icon }
import extra/sortable { Sortable }
import ../../src/ordering
import ../../src/reports { Report }
import ../../src/samples
import ./layout { Shell }
import ./problem_actions { StatusBadge }
import ./wording

view OverviewScreen() at "/teach" in Shell {
  live problems = await Server.reports.all()

  <title>"Problems"</title>
  <header>
    <hgroup>
      <h1>"Problems"</h1>
      <p>"Students see the published ones, in this order."</p>
    </hgroup>
    <a class="button primary" href="/teach/new"><Icon name={icons.plus}/>"New problem"</a>
  </header>
  if @problems.is_empty() {
    <div class="empty">
      <h2>"Write your first problem"</h2>
      <p>"Give it a whole-number answer, and a ladder of hints with a price for each."</p>
      <button on.click={await Server.samples.add()}>"Start with four sample problems"</button>
    </div>
  } else {
    <div class="overview">
      <ProblemList problems={@problems}/>
      <WeakHints problems={@problems}/>
    </div>
  }
}

view ProblemList(problems: List<Report>) {
  // A row stays where it was dropped while the move is being saved.
  var unsaved: sortable.Move<Text>? = none
  live shown = moved(problems, @unsaved)

  action save(move: sortable.Move<Text>) {
    queue if running

    @unsaved = move
    await Server.ordering.move(move.id, move.before) catch error {
      @unsaved = none
      fail error
    }

    @unsaved = none
  }

  <Sortable
    class="problem-rows"
    items={@shown}
    id={report => report.id}
    name={report => report.title}
    label="Problems"
    by_handle_only={true}
    on.move={save(value)}
  >
    view row(report) { <ProblemRow report={report}/> }
  </Sortable>
}

fn moved(take problems: List<Report>, move: sortable.Move<Text>?) -> List<Report> {
  if move is some(made) { made.apply(edit problems, report => report.id) }
  problems
}

view ProblemRow(report: Report) {
  <div class="problem-row">
    <div class="about">
      <p class="row">
        <a href="/teach/{report.id}">{report.title}</a>
        <StatusBadge status={report.status}/>
      </p>
      <small class="muted">
        "{wording.points(report.points)}, {report.hints.size.with_noun("hint", "hints")}"
        if report.started > 0 {
          ". Solved by {report.solved} of {report.started} who started"
        }
      </small>
    </div>
    if report.solved > 0 { <LastHints report={report}/> }
  </div>
}

// How many students solved the problem after each hint.
view LastHints(report: Report) {
  <p class="last-hints">
    if report.unaided.solved > 0 {
      <span class="badge primary">"{report.unaided.solved} with no hint"</span>
    }
    for hint in report.hints if hint.tally.solved > 0 {
      <span class="badge warning">"{hint.tally.solved} after hint {hint.number}"</span>
    }
  </p>
}

view WeakHints(problems: List<Report>) {
  <aside class="card stack">
    <h2>"Hints that seem to help nobody"</h2>
    if not problems.any(report => report.hints.any(hint => hint.verdict is :helps_nobody)) {
      <p class="muted">"None so far. A hint is listed here if students buy it and stay stuck."</p>
    }
    for report in problems {
      for hint in report.hints if hint.verdict is :helps_nobody {
        buyers = hint.tally.moved_on + hint.tally.stuck + hint.tally.thinking
        <div class="weak-hint">
          <a href="/teach/{report.id}">"{report.title}, hint {hint.number}"</a>
          <p class="hint">{hint.text}</p>
          <small class="muted">
            "{buyers} bought it, and nobody solved the problem from there."
          </small>
        </div>
      }
    }
  </aside>
}
