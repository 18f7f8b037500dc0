// What came of a student's last answer or press, and all that the form says about it.
import ../../src/problem { Answer }
import ../../src/study { Desk, Pauses }

// A right answer has no case, since the form then gives way to the solve.
pub type Feedback =
  | wrong(Answer)
  | already_tried(Answer)
  | all_wrong(List<Answer>)
  | sent_in_pause(Answer)
  | pressed_in_pause

// The line under the field. An answer is no longer called wrong once the problem's is corrected.
pub fn Feedback.status(self, desk: Desk, pauses: Pauses, is_paused: Bool) -> Text? {
  ending = if pauses.next == 0s { ", so keep going" } else { "" }
  match self {
    :wrong(answer) if desk.misses.has(answer) => "{answer} isn't it. That cost you nothing{ending}."
    :already_tried(answer) if desk.misses.has(answer) => "You've already tried {answer}."
    :all_wrong(checked) if checked.all(answer => desk.misses.has(answer)) =>
      none_was_right(checked.size, desk, is_paused)
    :sent_in_pause(answer) if not desk.misses.has(answer) and not is_paused =>
      "{answer} hasn't been checked, so send it again."
    else => none
  }
}

// What's said beside the countdown, for as long as the pause lasts.
pub fn Feedback.refusal(self) -> Text? {
  match self {
    :sent_in_pause(answer) => "{answer} wasn't checked, since you sent it during the pause."
    :pressed_in_pause => "Nothing was checked, since you pressed during the pause."
    else => none
  }
}

fn none_was_right(count: Int, desk: Desk, is_paused: Bool) -> Text {
  checked = if count == 1 {
    "1 earlier try was checked, and it wasn't right."
  } else {
    "{count} earlier tries were checked, and none was right."
  }

  if desk.outdated_misses.is_empty() { return checked }
  if is_paused {
    return "{checked} The rest have to wait for the pause to end."
  }

  "{checked} Press again to check more."
}
