// The teacher's mark book.
import icons { Icon }
import router
import extra/data_table
import extra/data_table/pagination { Pagination }
import ../../src/scores { Heading, Mark, Score }
import ../../src/sets { Planned }
import ./layout { Shell }
import ./names { NameAndEmail }
import ./wording

// A sort or a search takes time for each cell that's drawn.
const problems_at_once = 20

// `part` says which problems have their columns showing, and counts from 1.
view ScoresScreen(set: Text?, edit part: Int = 1) at "/scores" in Shell {
  live book = await Server.scores.mark_book(set)
  live sets = await Server.sets.all()
  live part_count = max(1, @book.headings.size.ceil_div(problems_at_once))
  live shown_part = @part.clamp(1, @part_count)
  live from = (@shown_part - 1) * problems_at_once
  live to = min(@from + problems_at_once, @book.headings.size)
  live columns = columns_for(@book.headings[@from..@to])
  live table = data_table.table(@book.scores, score => score.id, @columns, default_sort: "name")

  <title>"Scores"</title>
  <header>
    <hgroup>
      <h1>"Scores"</h1>
      <p>
        "The published problems are worth {wording.points(@book.headings.sum(it => it.points))} in all."
        if not @sets.is_empty() { " A set's problems count once it has opened." }
      </p>
    </hgroup>
    <div class="row">
      if not @sets.is_empty() { <SetChoice sets={@sets} chosen={set}/> }
      <a class="button" href="/scores.csv?set={set else ""}" download="scores.csv">
        <Icon name={icons.download}/>"Download CSV"
      </a>
    </div>
  </header>
  <div class="stack">
    <data_table.Search table={@table}/>
    if @part_count > 1 {
      <div class="row">
        <p class="muted" role="status">
          "Problems {@from + 1}–{@to} of {@book.headings.size}. The totals cover them all."
        </p>
        <Pagination
          class="end"
          label="Problems to show"
          page={@shown_part}
          page_count={@part_count}
          on.change={@part = value}
        />
      </div>
    }
    <data_table.Table
      table={@table}
      label="Scores"
      class="pin-first"
      empty="No students have joined yet."
    >
      view cell(score, field) {
        <Cell score={score} field={field} headings={@book.headings}/>
      }
    </data_table.Table>
    <data_table.Footer table={@table}/>
  </div>
}

view SetChoice(sets: List<Planned>, chosen: Text?) {
  <select
    aria-label="Set"
    value={chosen else ""}
    on.change={
      if value.is_empty() { router.push("/scores") } else { router.push("/scores?set={value}") }
    }
  >
    <option value="">"Everything"</option>
    for set in sets.sorted_by(it => it.plan.due) { <option value={set.id}>{set.plan.name}</option> }
  </select>
}

// A problem's column goes by the problem's id.
fn columns_for(headings: [Heading]) -> List<data_table.Column> {
  [
    data_table.column("name", "Student", also_shows: ["email"]),
    data_table.column("banked", "Total"),
  ]
    + headings.map(
      heading => data_table.column(heading.id, heading.title, numeric: true, has_data: false)
    )
}

view Cell(score: Score, field: Text, headings: List<Heading>) {
  match field {
    "name" => <NameAndEmail name={score.name} email={score.email}/>
    "banked" => <strong>{score.banked.with_commas()}</strong>
    else => {
      column = headings.find_where(heading => heading.id == field) else return
      if score.marks.get(column) is some(mark) { <MarkCell mark={mark}/> }
    }
  }
}

view MarkCell(mark: Mark) {
  <div class="lines">
    if mark.earned is some(earned) {
      <span class="earned">"{earned}"</span>
    } else if mark.hints > 0 or mark.misses > 0 {
      <span>"Unsolved"</span>
    } else {
      <span class="muted">"–"</span>
    }
    <small>{effort(mark)}</small>
  </div>
}

fn effort(mark: Mark) -> Text {
  var parts = List<Text>()
  if mark.hints > 0 { parts.push(mark.hints.with_noun("hint", "hints")) }
  if mark.misses > 0 { parts.push("{mark.misses} wrong") }
  parts.join(", ")
}
