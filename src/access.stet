// Who may see and do what. Queries and mutations ask these functions, and don't test the user
// themselves.
import calls
import server/backend { Tx, User }
import ./roles
import ./roles { Role }
import ./state { Lens, State }

pub type Action = keep_stock | manage_people

table may(role: Role, action: Action) -> Bool {
  :technician or :manager | :keep_stock    => true
  :manager                | :manage_people => true
  _                       | _              => false
}

table refusal(action: Action) -> Str {
  :keep_stock    => "Only technicians and managers can change the stock."
  :manage_people => "Only a manager can do that."
}

// The page asks for these, so that it offers only what the server would allow.
pub fn allowed(user: User) -> List<Action> {
  Action.all.filter(action => may(roles.with_rank(user.role), action))
}

// A mutation goes by the role in its Tx, which is the one that `State.rules` sees.
pub fn permit(tx: Tx, action: Action) {
  if not may(roles.with_rank(tx.role), action) { fail calls.forbidden(refusal(action)) }
}

// Everyone who is signed in may see every lens.
pub fn lens(db: State, id: Str) -> Lens {
  db.lenses.get(id) else fail calls.not_found("There's no such lens.")
}
