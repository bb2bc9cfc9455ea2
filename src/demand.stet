// Which classes members want most. Managers see this from the start, so that they can find more
// room where it's needed.
import server/backend { User }
import ./classes { ListedClass }
import ./closures
import ./private_rankings
import ./state { State }

// `ranked_by` counts everyone who ranked the class, including those who put it first.
pub data Demand { class: ListedClass, first_choice_of: Int, ranked_by: Int }

// Sorted by first choices, and then by how many ranked each class at all.
export query most_wanted(user: User, db: State, closure_id: Text) -> List<Demand> {
  rankings = private_rankings.unnamed_rankings(db, user, closure_id)
  _ = closures.find(db, closure_id)
  all = classes.timetable(db, closure_id).map(class => Demand {
    class,
    first_choice_of: rankings.count(choices => choices.first() == class.id),
    ranked_by: rankings.count(choices => choices.has(class.id)),
  })

  all.sorted_by(it => (-it.first_choice_of, -it.ranked_by))
}
