// Plays two students' generated tries, and a teacher's corrections, against a plain model of who
// has been wronged by the teacher's mistake.
import test_tabs
import server/scenarios { wait }
import ./helpers/accounts { joined, signed_in }
import ./helpers/problems { answered, change_status, correct, mistaken }
import ./helpers/screens { entries, named_in }
import ./main { play }

type Who = Int where 0 <= it <= 1
type Guess = Int where 1 <= it <= 3
type Event = send(Who, Guess) | correct_to(Guess) | close_or_reopen
type Events = List<Event> where it.size <= 8

data Student { name: Text, sent: List<Int> = [], has_solved: Bool = false }

test "whatever is tried and corrected, the report names just those who were right and have nothing" (
  first_try: Guess,
  events: Events,
) with scenarios, test_tabs {
  set_time_limit(5m)
  play(() => {
    (teacher, clients) = (signed_in("admin"), [joined("ann"), joined("bo")])
    id = mistaken(teacher)
    tab = teacher.open_tab("/teach/{id}")
    var class = [Student { name: "ann" }, Student { name: "bo" }], answer = 24, is_open = true
    for event in [Event.send(1, first_try)] + events + [Event.correct_to(first_try)] {
      match event {
        :send(who, guess) => if is_open and not class[who].has_solved {
          _ = answered(clients[who], id, guess)
          class[who].sent.push(guess)
          class[who].has_solved = guess == answer
        }
        :correct_to(other) => {
          correct(teacher, id, answer: other)
          answer = other
        }
        :close_or_reopen => {
          is_open = not is_open
          change_status(teacher, id, if is_open { :open } else { :closed })
        }
      }

      wait(5s)  // so that the page has caught up
      wronged = class.filter(student => not student.has_solved and student.sent.has(answer))
      expect named_in(tab) == entries(wronged.map(student => student.name[..]))
    }
  })
}
