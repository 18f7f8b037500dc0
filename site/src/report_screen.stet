// A teacher's screen for one problem, with how the class has fared on it.
import locale
import ../../src/authoring { Sheet }
import ../../src/marked_wrong { Student }
import ../../src/reports { CommonMiss, Report }
import ../../src/sets
import ./hint_reports { HintReports }
import ./layout { BackLink, Shell }
import ./names { NameAndEmail }
import ./problem_actions { ProblemActions, StatusBadge }
import ./schedules { ZoneNote }
import ./set_actions { MoveMenu }
import ./solves_chart { SolvesChart }
import ./wording

view ReportScreen(id: Text) at "/teach/{id}" in Shell {
  live written = await Server.authoring.written(id)
  live report = await Server.reports.one(id)
  live wronged = await Server.marked_wrong.students(id)
  live all_sets = await Server.sets.all()

  <title>{@report.title}</title>
  <BackLink href="/teach" label="All problems"/>
  <header>
    <hgroup>
      <h1>{@report.title}</h1>
      <p class="row"><StatusBadge report={@report}/>{wording.points(@report.points)}</p>
      if @report.schedule is some(set) {
        <p class="times">"{set.name} · {schedules.span(set)}"</p>
        <p><ZoneNote/></p>
      }
    </hgroup>
    <div class="row">
      if not @all_sets.is_empty() { <MoveMenu report={@report} sets={@all_sets}/> }
      <ProblemActions written={@written} is_started={@report.started > 0}/>
    </div>
  </header>
  <QuestionCard sheet={@written.sheet}/>
  if not @wronged.is_empty() { <WrongedStudents students={@wronged}/> }
  if @report.status is :draft {
    <p class="alert">"Students can't see this problem until you publish it."</p>
  } else if @report.schedule?.phase == :waiting {
    <p class="alert">"Students can't see this problem until its set opens."</p>
  } else if @report.started == 0 {
    <p class="alert">"Nobody has started this problem yet. Their results will appear here."</p>
  } else {
    <Totals report={@report}/>
    <div class="columns">
      <div class="card stack wide">
        <h2>"Last hint bought before solving"</h2>
        <SolvesChart report={@report}/>
      </div>
      <CommonMisses misses={@report.common_misses}/>
    </div>
  }
  <HintReports hints={@report.hints}/>
}

view QuestionCard(sheet: Sheet) {
  <div class="card stack">
    <p class="question">{sheet.question}</p>
    <p><span class="muted">"Answer: "</span><strong>"{sheet.answer}"</strong></p>
  </div>
}

view WrongedStudents(students: List<Student>) {
  <div class="card stack">
    <h2>"Right answers that were marked wrong"</h2>
    <p class="muted">
      "These students sent this answer before you corrected it, and haven't solved the problem. A correction marks nobody, so they can only bank its points while it's open to them."
    </p>
    <ul class="list wronged">
      for student in by_name(students) {
        <li><NameAndEmail name={student.name} email={student.email}/></li>
      }
    </ul>
  </div>
}

fn by_name(take students: List<Student>) -> List<Student> {
  locale.sort_by(edit students, student => student.name)
  students
}

view Totals(report: Report) {
  <dl class="stats">
    <div><dt>"Started"</dt><dd>"{report.started}"</dd></div>
    <div><dt>"Solved"</dt><dd>"{report.solved}"</dd></div>
    <div><dt>"Bought a hint"</dt><dd>"{report.unaided.moved_on}"</dd></div>
    <div>
      <dt>"Average for a solve"</dt>
      <dd>
        if report.solved == 0 {
          "–"
        } else {
          {(F64(report.banked) / F64(report.solved)).to_fixed(1)}
        }
      </dd>
    </div>
  </dl>
}

view CommonMisses(misses: List<CommonMiss>) {
  <div class="card stack">
    <h2>"Common wrong answers"</h2>
    if misses.is_empty() { <p class="muted">"There are none so far."</p> }
    <ul class="list misses">
      for miss in misses {
        <li>
          <strong>"{miss.answer}"</strong>
          <span class="muted end">" from {miss.students.with_noun("student", "students")}"</span>
        </li>
      }
    </ul>
  </div>
}
