// How the screens put sets in order, and show their times.
import locale
import ../../src/homework { Phase, Schedule }

// The groups of a list, in which none stands for the problems that are in no set.
pub fn groups(schedules: [Schedule]) -> List<Schedule?> {
  var by_name = schedules.sorted_by(it => it.set_id[..])
  locale.sort_by(edit by_name, it => it.name)
  coming = by_name.filter(it => it.phase != :past).sorted_by(it => it.due)
  past = by_name.filter(it => it.phase == :past).sorted_by(it => -it.due.ms())
  coming.map(it => some(copy it)) + [none] + past.map(it => some(copy it))
}

// A time in the reader's zone. A screen that shows one has a ZoneNote too.
pub fn when(moment: Moment) -> Text {
  "{locale.moment_date(moment, :short_weekday)}, {locale.date_time(moment)}"
}

pub fn span(set: Schedule) -> Text { "{when(set.opens)} to {when(set.due)}" }

pub view ZoneNote() {
  <small class="muted">
    if locale.zone_name() is some(zone) {
      "Times are in your time zone, {zone.replace("_", " ")}."
    } else {
      "Times are in this device's time zone."
    }
  </small>
}

// A student's own due time.
pub view DueTime(schedule: Schedule) {
  if schedule.phase is :past { "Was due " } else { "Due " }
  <time>{when(schedule.due)}</time>
}

pub view PhaseBadge(phase: Phase) {
  match phase {
    :waiting => <span class="badge">"Waiting"</span>
    :running => <span class="badge primary">"Running"</span>
    :past => <span class="badge">"Past"</span>
  }
}
