// Phrases that several screens use.

pub fn points(count: Int) -> Text { count.with_noun("point", "points") }

pub fn price(amount: Int) -> Text {
  if amount == 0 { "free" } else { points(amount) }
}

// This rounds up, so that a countdown never shows 0.
pub fn time(duration: Duration) -> Text {
  total = duration.round_up(1s).seconds()
  minutes = (total / 60).with_noun("minute", "minutes")
  seconds = (total % 60).with_noun("second", "seconds")
  if total < 60 { seconds } else if total % 60 == 0 { minutes } else { "{minutes} {seconds}" }
}

expect time(1ms) == "1 second"
  and time(59.5s) == "1 minute"
  and time(239s) == "3 minutes 59 seconds"
