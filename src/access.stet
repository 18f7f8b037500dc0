// Who may see and do what. Queries and mutations get their rows from these functions, and don't
// test the user themselves.
import server/backend { User }
import ./problem { Problem }
import ./roles { Role }
import ./state { State }

pub fn is_teacher(user: User) -> Bool { user.role >= Role.teacher.rank() }

// The problems that every user may see, each with its id.
pub fn published_problems(db: State) -> List<(Text, Problem)> {
  db.problems.all().to_list().filter(((_, problem)) => problem.status != :draft)
}
