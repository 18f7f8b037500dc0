// Phrases that several screens use.

pub fn points(count: Int) -> Text { count.with_noun("point", "points") }

pub fn price(amount: Int) -> Text {
  if amount == 0 { "free" } else { points(amount) }
}
