// A student's first screen, with their score and a card for each problem.
import icons { Icon }
import ../../src/homework { Schedule }
import ../../src/study { Card }
import ./layout { Shell }
import ./receipt { WorthBar }
import ./schedules { DueTime, ZoneNote }

view ProblemSetScreen() at "/problems" in Shell {
  live cards = await Server.study.problem_set()
  live sets = Map.of(@cards.filter_map(card => copy card.schedule), it => (it.set_id, it)).values()

  <title>"Problem set"</title>
  <header>
    <hgroup>
      <h1>"Problem set"</h1>
      <p>"Wrong answers are free. If you're stuck, trade some of a problem's points for a hint."</p>
    </hgroup>
    if not @sets.is_empty() { <ZoneNote/> }
  </header>
  if @cards.is_empty() {
    <div class="empty">
      <h2>"No problems yet"</h2>
      <p>"They'll appear here as soon as your teacher publishes them."</p>
    </div>
  } else {
    <Score cards={@cards}/>
    for schedule in schedules.groups(@sets) key schedule?.set_id else "" {
      members = @cards.filter(card => card.schedule?.set_id == schedule?.set_id)
      if members.is_empty() { continue }
      <div class="stack group">
        if schedule is some(set) {
          <SetHeader set={set} cards={members}/>
        } else {
          <h2 class.sr-only={@sets.is_empty()}>
            if @sets.is_empty() { "Problems" } else { "Other problems" }
          </h2>
        }
        <ul class="problems">
          for i, card in members { <ProblemCard number={i + 1} card={card}/> }
        </ul>
      </div>
    }
  }
}

view SetHeader(set: Schedule, cards: List<Card>) {
  live banked = cards.filter(card => card.stage is :solved).sum(card => card.amount)

  <header class="row">
    <hgroup>
      <h2>{set.name}</h2>
      <p><DueTime schedule={set}/></p>
    </hgroup>
    <span class="amount end">
      "Banked "
      <strong>{@banked.with_commas()}</strong>
      " of {cards.sum(card => card.points).with_commas()}"
    </span>
  </header>
}

view Score(cards: List<Card>) {
  live solved = cards.filter(card => card.stage is :solved)
  live to_do = cards.filter(card => card.stage is :fresh | :started)

  <dl class="stats">
    <div><dt>"Points banked"</dt><dd>{@solved.sum(card => card.amount).with_commas()}</dd></div>
    <div><dt>"Still to be won"</dt><dd>{@to_do.sum(card => card.amount).with_commas()}</dd></div>
    <div><dt>"Solved"</dt><dd>"{@solved.size} of {cards.size}"</dd></div>
    <div><dt>"Hints bought"</dt><dd>"{cards.sum(card => card.hints_bought)}"</dd></div>
  </dl>
}

view ProblemCard(number: Int, card: Card) {
  <li>
    <a class="card" href="/problems/{card.id}">
      <div class="row">
        <span class="muted">"Problem {number}"</span>
        match card.stage {
          :fresh => {}
          :started => <span class="badge primary end">"In progress"</span>
          :solved => <span class="badge success end">"Solved"</span>
          :closed => <span class="badge end">"Closed"</span>
        }
      </div>
      <h3>{card.title}</h3>
      <div class="row">
        <p class="amount">
          match card.stage {
            :fresh | :started => "Worth "
            :solved => "Banked "
            :closed => "Was worth "
          }
          <strong>"{card.amount}"</strong>
          " of {card.points}"
        </p>
        if card.hint_count > 0 {
          <span class="hints end" class.lit={card.hints_bought > 0}>
            <Icon name={icons.lightbulb}/>
            "{card.hints_bought} of {card.hint_count} bought"
          </span>
        }
      </div>
      <WorthBar amount={card.amount} points={card.points} is_banked={card.stage is :solved}/>
    </a>
  </li>
}
