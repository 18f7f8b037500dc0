// Where a student works on one problem.
import icons { Icon }
import ../../src/study { Desk, Pauses }
import ./answer_form { AnswerForm }
import ./ladder { Ladder }
import ./layout { BackLink, Shell }
import ./receipt { Receipt }
import ./schedules { DueTime, ZoneNote }
import ./tries { Tries }
import ./wording

view DeskScreen(id: Text) at "/problems/{id}" in Shell {
  live desk = await Server.study.desk(id)
  live pauses = await Server.study.pauses(id)

  <title>{@desk.title}</title>
  <BackLink href="/problems" label="Problem set"/>
  <hgroup>
    <h1>{@desk.title}</h1>
    if @desk.schedule is some(set) {
      <p class="due">"{set.name} · "<DueTime schedule={set}/></p>
      <p><ZoneNote/></p>
    }
  </hgroup>
  <div class="desk">
    <Receipt desk={@desk}/>
    <div class="stack work">
      <div class="card stack">
        <p class="question">{@desk.question}</p>
        <Response id={id} desk={@desk} pauses={@pauses}/>
      </div>
      <Ladder id={id} desk={@desk}/>
    </div>
  </div>
}

view Response(id: Text, desk: Desk, pauses: Pauses) {
  if desk.solve is some(solve) {
    <div class="solved" role="status">
      <Icon name={icons.circle_check}/>
      <p>
        <strong>
          if desk.is_solve_outdated {
            "{solve.answer} was accepted."
          } else {
            "{solve.answer} is right."
          }
        </strong>
        " You banked {wording.points(solve.earned)}."
      </p>
      <a class="button" href="/problems">"Choose another"</a>
    </div>
    if desk.is_solve_outdated {
      <p class="alert warning">
        "Your teacher has since corrected the answer, so {solve.answer} may not be right. You keep your points."
      </p>
    }
  } else if desk.refusal is some(reason) {
    <p class="alert">{reason}</p>
    if desk.stage is :closed {
      <Tries label="Not right" answers={desk.misses}/>
      <Tries label="From before the answer was corrected" answers={desk.outdated_misses}/>
    }
  } else {
    <AnswerForm id={id} desk={desk} pauses={pauses}/>
  }
}
