// The part of the problem form that has the hints.
import editing { Draft }
import icons { Icon }
import extra/sortable { Sortable }
import widgets/toasts
import ../../share/limits { max_hints }
import ../../src/authoring { Hint, Sheet }
import ./wording

pub view LadderEditor(edit sheet: Draft<Sheet>, bought: List<Hint>) {
  live ids = @sheet.hints.map(hint => Int(hint.id.value() else 0))
  live is_any_misplaced = bought.any(hint => @ids.find(hint.id) != bought.find(hint))

  fn add_hint() {
    edit hint = @sheet.hints.add()
    hint.id.set(Random.below(1 << 50))
    hint.price.set(10)
    Window.focus("hint-{@sheet.hints.size}")
  }

  fn move_hint(from: Int, to: Int) {
    if min(from, to) < bought.size {
      return toasts.show("Hints that have been bought keep their places.", kind: :warning)
    }

    hint = @sheet.hints.remove(from)
    @sheet.hints.insert(to, hint)
  }

  // A student can buy a hint that this form has already moved or removed.
  fn put_bought_hints_back() {
    for place, saved in bought {
      hint = if @ids.find(saved.id) is some(i) { @sheet.hints.remove(i) } else { Draft.of(saved) }
      @sheet.hints.insert(place, hint)
    }
  }

  <div class="stack">
    <hgroup>
      <h2>"Hints"</h2>
      <p>"Students buy these in order, so start with a nudge. They see every price in advance."</p>
    </hgroup>
    if @is_any_misplaced {
      <div class="alert warning row" role="status">
        <p>
          "A student has bought a hint that you've moved or removed, so it has to keep its place."
        </p>
        <button type="button" on.click={put_bought_hints_back()}>"Put bought hints back"</button>
      </div>
    }
    if not @ids.is_empty() {
      <Sortable
        class="hint-rows"
        items={@ids}
        id={id => id}
        name={id => "hint {(@ids.find(id) else 0) + 1}"}
        label="Hints"
        by_handle_only={true}
        on.move={move_hint(value.from.index, value.to.index)}
      >
        view row(id) {
          i = @ids.find(id) else return
          <HintFields
            hint={edit @sheet.hints[i]}
            number={i + 1}
            leaves={worth_after(@sheet, i)}
            is_bought={bought.any(hint => hint.id == id)}
            on.remove={_ = @sheet.hints.remove(i)}
          />
        }
      </Sortable>
    }
    <button type="button" class="add" disabled={@ids.size >= max_hints} on.click={add_hint()}>
      <Icon name={icons.plus}/>
      "Add a hint"
    </button>
  </div>
}

// What the problem would be worth to a student who had bought each hint up to this one.
fn worth_after(sheet: Draft<Sheet>, index: Int) -> Int {
  spent = sheet.hints[..index + 1].sum(hint => Int(hint.price.value() else 0))
  max(0, (sheet.points.value() else 0) - spent)
}

view HintFields(edit hint: Draft<Hint>, number: Int, leaves: Int, is_bought: Bool, on.remove) {
  <div class="hint-fields">
    <div class="words">
      <label>
        "Hint {number}"
        <textarea id="hint-{number}" rows="2" value={edit @hint.text} required></textarea>
      </label>
    </div>
    <div class="price">
      <label>
        "Price"
        <input
          aria-label="Price of hint {number}"
          inputmode="numeric"
          value={edit @hint.price}
          required
        />
      </label>
      <small class="leaves" class.danger={leaves == 0}>"Leaves {wording.points(leaves)}"</small>
    </div>
    if is_bought {
      <span class="badge last"><Icon name={icons.lock}/>"Bought"</span>
    } else {
      <button
        type="button"
        class="ghost last"
        aria-label="Remove hint {number}"
        on.click={on.remove()}
      >
        "Remove"
      </button>
    }
  </div>
}
