// What a student sees of the problem set.
import server/backend { User }
import ./access
import ./state { State }

pub data Card { key id: Text, title: Text, points: Int }

export query problem_set(_user: User, db: State) -> List<Card> {
  access.published_problems(db)
    .map(((id, problem)) => Card { id, title: problem.title, points: problem.points })
}
