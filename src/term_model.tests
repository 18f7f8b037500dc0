// Plays generated terms against a plain model of the rules for sets. Its times are whole hours,
// from a short range, so that they often tie.
import calls { Seen }
import server/scenarios { TestClient }
import ./answering
import ./helpers/accounts { joined, signed_in }
import ./helpers/problems { change_status }
import ./helpers/term {
  as_given, change_extension, change_set, extend, january, move_to, published_in, remove_extension,
  set_clock,
}
import ./homework { Minute }
import ./main { play }
import ./problem { Status }
import ./sets { Plan }
import ./study { Stage }

// There are two sets, two problems and two students.
type Which = Int where 0 <= it <= 1
type Hour = Int where 0 <= it <= 6
type Length = Int where 1 <= it <= 3

type Event =
  | set_clock(Hour)
  | reschedule(set: Which, opens: Hour, length: Length)
  | move(problem: Which, set: Which?)
  | set_status(problem: Which, status: Status)
  | extend(set: Which, student: Which, until: Hour?)
  | answer(problem: Which, student: Which)

type Events = List<Event> where it.size <= 14

const names: List<Text> = ["ann", "bo"]

data Model {
  now: Int = 1,
  times: List<(Int, Int)> = [(0, 2), (3, 4)],
  homes: List<Which?> = [0, 1],
  statuses: List<Status> = [:open, :open],
  extensions: Map<(Int, Int), Int> = Map(),  // by set and student
  tried: Set<(Int, Int)> = Set(),            // by problem and student
}

fn Model.is_shown(self, problem: Int) -> Bool {
  @statuses[problem] != :draft and (@homes[problem] is not some(set) or @times[set].0 <= @now)
}

fn Model.due(self, problem: Int, student: Int) -> Int? {
  set = try @homes[problem]
  max(@times[set].1, @extensions.get((set, student)) else 0)
}

fn Model.stage(self, problem: Int, student: Int) -> Stage {
  is_late = @due(problem, student) is some(due) and due <= @now
  if is_late or @statuses[problem] is :closed { return :closed }
  if @tried.has((problem, student)) { :started } else { :fresh }
}

fn Model.is_started(self, problem: Int) -> Bool {
  @tried.has((problem, 0)) or @tried.has((problem, 1))
}

// Returns whether the event is allowed.
fn Model.apply(edit self, event: Event) -> Bool {
  match event {
    :set_clock(hour) => @now = hour
    :reschedule(set, opens, length) => {
      has_work = [0, 1].any(problem => @homes[problem] == set and @is_started(problem))
      if has_work and opens > max(@now, @times[set].0) { return false }
      @times[set] = (opens, opens + length)
    }
    :move(problem, home) => {
      if @is_started(problem) and home is some(set) and @times[set].0 > @now { return false }
      @homes[problem] = home
    }
    :set_status(problem, status) => {
      if status is :draft and @is_started(problem) { return false }
      @statuses[problem] = status
    }
    :extend(set, student, some(until)) => {
      if until <= @times[set].1 { return false }
      @extensions[(set, student)] = until
    }
    :extend(set, student, none) => _ = @extensions.swap_remove((set, student))
    :answer(problem, student) => {
      if not @is_shown(problem) or @stage(problem, student) is :closed { return false }
      @tried.add((problem, student))
    }
  }

  true
}

fn at(hour: Int) -> Minute { january(11, "09:00") + 1h * hour }

fn plan(opens: Int, due: Int) -> Plan { Plan { name: "Week", opens: at(opens), due: at(due) } }

data School {
  teacher: TestClient,
  students: List<TestClient>,
  sets: List<Text>,
  problems: List<Text>,
}

fn School.apply(self, model: Model, event: Event) {
  match event {
    :set_clock(hour) => set_clock(at(hour))
    :reschedule(set, opens, length) => change_set(@teacher, @sets[set], plan(opens, opens + length))
    :move(problem, home) => move_to(@teacher, @problems[problem], home.map(set => copy @sets[set]))
    :set_status(problem, status) => change_status(@teacher, @problems[problem], status)
    :extend(set, student, time) => {
      (id, name) = (@sets[set], names[student])
      match (model.extensions.has((set, student)), time) {
        (false, some(until)) => extend(@teacher, id, name, at(until))
        (true, some(until)) => change_extension(@teacher, as_given(@teacher, id, name), at(until))
        (true, none) => remove_extension(@teacher, as_given(@teacher, id, name))
        (false, none) => {}
      }
    }
    :answer(problem, student) => {
      _ = @students[student].send(Server.answering.try_answer(@problems[problem], Seen.of(100), 7))
    }
  }
}

fn School.allows(self, model: Model, event: Event) -> Bool {
  @apply(model, event) catch refusal {
    expect refusal.kind is :invalid | :forbidden | :not_found
    return false
  }

  true
}

test "whatever is moved or extended, each student sees and may do just what the model says" (
  is_begun: Bool,
  events: Events,
) with scenarios {
  set_time_limit(5m)
  play(() => {
    var model = Model {}
    set_clock(at(model.now))
    (teacher, students) = (signed_in("admin"), names.map(name => joined(name)))
    set_ids = model.times.map(((opens, due)) => teacher.send(Server.sets.add(plan(opens, due))))
    problems = set_ids.map(id => published_in(teacher, id, "A"))
    school = School { teacher, students, sets: set_ids, problems }
    beginning: List<Event> = if is_begun { [:answer(0, 0)] } else { [] }
    for event in beginning + events {
      is_allowed = school.allows(model, event)
      expect model.apply(event) == is_allowed
      for i, student in school.students {
        cards = student.send(Server.study.problem_set())
        expect cards.map(card => (copy card.id, card.stage, card.schedule?.due))
          == [0, 1].filter(problem => model.is_shown(problem)).map(problem => {
            (
              copy school.problems[problem],
              model.stage(problem, i),
              model.due(problem, i).map(hour => at(hour)),
            )
          })
      }
    }
  })
}
