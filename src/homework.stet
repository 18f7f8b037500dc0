// A homework set. Each problem says which set it's in, so none can be in two.

// A form shows the message that follows each `where`.
pub type SetName = Text
  where not it.is_blank() and it.char_count() <= 80, "Enter a name of up to 80 characters."

// Pages show no seconds, so a time that had some would pass later than it's said to.
pub type Minute = Moment where it.micros() % 60_000_000 == 0, "Enter a time to the minute."

pub data Homework { name: SetName, opens: Minute, due: Minute } where opens < due

pub type Phase = waiting | running | past

// A set as it stands now for one reader, with their own due time.
pub data Schedule { key set_id: Text, name: Text, opens: Minute, due: Minute, phase: Phase }

pub fn Homework.schedule(self, set_id: Str, extension: Minute?, now: Moment) -> Schedule {
  // An extension never costs a student time, wherever the due time has been moved since.
  claim if @opens <= now < @due { result.phase is :running }

  due = max(@due, extension else @due)
  phase: Phase = if now < @opens { :waiting } else if now < due { :running } else { :past }
  Schedule { set_id, name: @name, opens: @opens, due, phase }
}
