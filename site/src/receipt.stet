// What a problem is worth to a student, and how it came to that. It stays in view as they scroll.
import ../../src/study { Desk }

pub view Receipt(desk: Desk) {
  live is_solved = desk.solve is not none
  live amount = desk.solve?.earned else desk.worth
  live spent = desk.steps.filter(step => step.text is not none).sum(step => step.price)

  <aside class="card" aria-label="Points">
    <p class="worth">
      <span class="muted">
        match desk.stage {
          :fresh | :started => "Worth to you "
          :solved => "Banked "
          :closed => "Was worth "
        }
      </span>
      <span><strong class.banked={@is_solved}>"{@amount}"</strong>" of {desk.points}"</span>
    </p>
    <WorthBar amount={@amount} points={desk.points} is_banked={@is_solved}/>
    <dl>
      <div><dt>"Full value"</dt><dd>"{desk.points}"</dd></div>
      for i, step in desk.steps if step.text is not none {
        <div class="paid">
          <dt>"Hint {i + 1}"</dt>
          <dd>
            if step.price == 0 { "free" } else { "−{step.price}" }
          </dd>
        </div>
      }
      <div class="total">
        <dt>
          match desk.stage {
            :fresh | :started => "A right answer banks"
            :solved => "You earned"
            :closed => "Was worth"
          }
        </dt>
        <dd>"{@amount}"</dd>
      </div>
    </dl>
    if @spent > desk.points {
      <small class="muted">"A problem is never worth less than zero."</small>
    }
  </aside>
}

// The bar is the problem's full value, and its striped end is what went on hints.
pub view WorthBar(amount: Int, points: Int, is_banked: Bool) {
  <div class="worth-bar" aria-hidden="true">
    <div class.banked={is_banked} style.width="{amount * 100 / max(points, 1)}%"></div>
  </div>
}
