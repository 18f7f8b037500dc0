// A teacher's first screen, with every problem and the hints that need another look.
import icons { Icon }
import extra/sortable { Sortable }
import ../../src/homework { Schedule }
import ../../src/ordering
import ../../src/reports { Report }
import ../../src/samples
import ../../src/sets { Plan, Planned }
import ./layout { Shell }
import ./problem_actions { StatusBadge }
import ./schedules { PhaseBadge, ZoneNote }
import ./set_actions { MoveMenu, PublishDrafts }
import ./wording

view OverviewScreen() at "/teach" in Shell {
  live problems = await Server.reports.all()
  live sets = await Server.sets.all()

  <title>"Problems"</title>
  <header>
    <hgroup>
      <h1>"Problems"</h1>
      <p>
        "Students see the published ones, in this order."
        if not @sets.is_empty() { " They see a set once it opens." }
      </p>
      if not @sets.is_empty() { <p><ZoneNote/></p> }
    </hgroup>
    <div class="row">
      <a class="button" href="/teach/sets/new"><Icon name={icons.calendar_plus}/>"New set"</a>
      <a class="button primary" href="/teach/new"><Icon name={icons.plus}/>"New problem"</a>
    </div>
  </header>
  if @problems.is_empty() {
    <div class="empty">
      <h2>"Write your first problem"</h2>
      <p>"Give it a whole-number answer, and a ladder of hints with a price for each."</p>
      <button on.click={await Server.samples.add()}>"Start with four sample problems"</button>
    </div>
  }
  if not @problems.is_empty() or not @sets.is_empty() {
    <div class="overview">
      <Groups problems={@problems} sets={@sets}/>
      <WeakHints problems={@problems}/>
    </div>
  }
}

view Groups(problems: List<Report>, sets: List<Planned>) {
  <div class="stack groups">
    for schedule in schedules.groups(sets.map(schedule_of)) key schedule?.set_id else "" {
      members = problems.filter(report => report.schedule?.set_id == schedule?.set_id)
      if schedule is none and members.is_empty() { continue }
      <div class="stack group">
        if sets.first_where(it => it.id == schedule?.set_id) is some(set) {
          <SetHeader set={set}/>
        } else if not sets.is_empty() {
          <h2>"In no set"</h2>
        }
        if members.is_empty() {
          <p class="muted">"This set is empty. To add a problem, press its Move button."</p>
        } else {
          <ProblemList label={schedule?.name else "Problems"} problems={members} sets={sets}/>
        }
      </div>
    }
  </div>
}

fn schedule_of(set: Planned) -> Schedule {
  Plan { name, opens, due } = set.plan
  Schedule { set_id: set.id, name, opens, due, phase: set.phase }
}

view SetHeader(set: Planned) {
  <header class="row">
    <div>
      <div class="row"><h2>{set.plan.name}</h2><PhaseBadge phase={set.phase}/></div>
      <small class="muted">{schedules.span(schedule_of(set))}</small>
    </div>
    <div class="row end">
      <PublishDrafts set={set}/>
      <a class="button" href="/teach/sets/{set.id}" aria-label="Edit or extend {set.plan.name}">
        "Edit or extend"
      </a>
    </div>
  </header>
}

view ProblemList(label: Text, problems: List<Report>, sets: List<Planned>) {
  // A row stays where it was dropped while the move is being saved.
  var unsaved: sortable.Move<Text>? = none
  live shown = moved(problems, @unsaved)

  action save(move: sortable.Move<Text>) {
    queue if running

    @unsaved = move
    await Server.ordering.move(move.id, move.before) catch error {
      @unsaved = none
      fail error
    }

    @unsaved = none
  }

  <Sortable
    class="problem-rows"
    items={@shown}
    id={report => report.id}
    name={report => report.title}
    label={label}
    by_handle_only={true}
    on.move={save(value)}
  >
    view row(report) { <ProblemRow report={report} sets={sets}/> }
  </Sortable>
}

fn moved(take problems: List<Report>, move: sortable.Move<Text>?) -> List<Report> {
  if move is some(made) { made.apply(edit problems, report => report.id) }
  problems
}

view ProblemRow(report: Report, sets: List<Planned>) {
  <div class="problem-row">
    <div class="about">
      <p class="row">
        <a href="/teach/{report.id}">{report.title}</a>
        <StatusBadge report={report}/>
      </p>
      <small class="muted">
        "{wording.points(report.points)}, {report.hints.size.with_noun("hint", "hints")}"
        if report.started > 0 {
          ". Solved by {report.solved} of {report.started} who started"
        }
      </small>
    </div>
    if report.solved > 0 { <LastHints report={report}/> }
  </div>
  if not sets.is_empty() {
    <div><MoveMenu class="ghost small" report={report} sets={sets}/></div>
  }
}

// How many students solved the problem after each hint.
view LastHints(report: Report) {
  <p class="last-hints">
    if report.unaided.solved > 0 {
      <span class="badge primary">"{report.unaided.solved} with no hint"</span>
    }
    for hint in report.hints if hint.tally.solved > 0 {
      <span class="badge warning">"{hint.tally.solved} after hint {hint.number}"</span>
    }
  </p>
}

view WeakHints(problems: List<Report>) {
  <aside class="card stack">
    <h2>"Hints that seem to help nobody"</h2>
    if not problems.any(report => report.hints.any(hint => hint.verdict is :helps_nobody)) {
      <p class="muted">"None so far. A hint is listed here if students buy it and stay stuck."</p>
    }
    for report in problems {
      for hint in report.hints if hint.verdict is :helps_nobody {
        buyers = hint.tally.moved_on + hint.tally.stuck + hint.tally.thinking
        <div class="weak-hint">
          <a href="/teach/{report.id}">"{report.title}, hint {hint.number}"</a>
          <p class="hint">{hint.text}</p>
          <small class="muted">
            "{buyers} bought it, and nobody solved the problem from there."
          </small>
        </div>
      }
    }
  </aside>
}
