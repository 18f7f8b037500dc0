// The part of a problem that students may see. Its answer and the words of its hints are saved
// apart from it, in private tables.

// A form shows the message that follows each `where`.
pub type Title = Text
  where not it.is_blank() and it.char_count() <= 80, "Enter a title of up to 80 characters."

pub type Question = Text
  where not it.is_blank() and it.char_count() <= 4_000,
    "Enter a question of up to 4,000 characters."

pub type Points = Int where 1 <= it <= 1_000, "Choose from 1 to 1,000 points."
pub type Price = Int where 0 <= it <= 1_000, "Choose a price from 0 to 1,000."

pub type Answer = Int
  where -999_999_999_999_999 <= it <= 999_999_999_999_999,
    "Enter a whole number of up to 15 digits."

pub type HintText = Text
  where not it.is_blank() and it.char_count() <= 1_000, "Enter a hint of up to 1,000 characters."

pub type Status = draft | open | closed

// A hint keeps its id when it's reworded, repriced or moved.
pub type HintId = Int where 0 <= it < 1 << 50

pub data Rung { hint_id: HintId, price: Price }

pub data Problem {
  title: Title,
  question: Question,
  points: Points,
  ladder: List<Rung>,
  status: Status = :draft,
  position: Int = 0,
  answer_version: Text = "",  // This is new each time that a teacher corrects the answer.
  set_id: Text? = none,
}
