// Plays one student's generated tries, corrections and presses against a plain model, in which a
// press is just the student retyping each listed try until one is right or refused.
import server/scenarios { wait }
import ./helpers/accounts { joined, signed_in }
import ./helpers/problems {
  answered, buy_hints, correct, count_up, desk_of, mark_of, mistaken, rechecked,
}
import ./main { play }
import ./scores { Mark }

type Guess = Int where 1 <= it <= 9
type Event = send(Guess) | correct_to(Guess) | press | buy | wait_out_pause
type Events = List<Event> where it.size <= 12

data Model {
  answer: Int = 24,
  tried: List<Int> = [],      // each once, oldest first
  not_right: List<Int> = [],  // since the last correction
  is_paused: Bool = false,
  mark: Mark = Mark { earned: none, hints: 0, misses: 0 },
}

fn Model.listed(self) -> List<Int> { @tried.filter(guess => not @not_right.has(guess)) }

fn Model.may_answer(self) -> Bool { @mark.earned is none and not @is_paused }

fn Model.send(edit self, guess: Int) {
  if not @may_answer() or @not_right.has(guess) { return }
  if guess == @answer {
    @mark.earned = [100, 90, 65][@mark.hints]
    return
  }

  if not @tried.has(guess) { @tried.push(guess) }
  @not_right.push(guess)
  @mark.misses += 1
  @is_paused = @not_right.size >= 5
}

test "whatever is tried and corrected, a press does just what retyping the list would" (
  last_tried: Guess,
  first_correction: Guess,
  events: Events,
) with scenarios {
  set_time_limit(5m)
  play(() => {
    (teacher, ann) = (signed_in("admin"), joined("ann"))
    id = mistaken(teacher)
    var model = Model {}
    count_up(ann, id, last_tried)
    for guess in 1..=last_tried {
      model.is_paused = false
      model.send(guess)
    }

    for event in [Event.correct_to(first_correction)] + events + [Event.press] {
      match event {
        :send(guess) => if model.may_answer() {
          _ = answered(ann, id, guess)
          model.send(guess)
        }
        :correct_to(answer) => if answer != model.answer {
          correct(teacher, id, answer: answer)
          model = Model { ..model, answer, not_right: [], is_paused: false }
        }
        :press => if model.may_answer() and not model.listed().is_empty() {
          (outcome, known) = (rechecked(ann, id), model.not_right.size)
          for guess in model.listed() { model.send(guess) }
          match outcome {
            :right(answer, earned) => expect answer == model.answer and earned == model.mark.earned
            :all_wrong(wrong) => expect wrong.map(guess => Int(guess)) == model.not_right[known..]
          }
        } else {
          expect rechecked(ann, id) fails e and e.kind is :invalid
        }
        :buy => if model.mark.earned is none and model.mark.hints < 2 {
          buy_hints(ann, id, 1)
          model.mark.hints += 1
        }
        :wait_out_pause => {
          wait(5m)
          model.is_paused = false
        }
      }

      desk = desk_of(ann, id)
      expect desk.misses == model.not_right and desk.outdated_misses == model.listed()
      expect mark_of(teacher, "ann") == model.mark
    }
  })
}
