// Everyone's name, in the form that's safe to put in a sentence or a list.
import ../share/writing { SelfContained, self_contained }
import ./day { Player }
import ./state { State }

pub fn of_person(db: State, id: Str) -> SelfContained { self_contained(db.names.get(id) else "") }

pub fn of_player(db: State, player: Player) -> SelfContained {
  match player {
    :person(id) => of_person(db, id)
    :house(busker) => busker.shown_name()
  }
}
