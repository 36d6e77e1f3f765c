// Who may do what. Handlers ask here, and don't test roles themselves.
import error
import ./state { Person, Role, State }

pub type Action = look_up | add_room | make_statement | decide | locate | audit

table may(role: Role, action: Action) -> Bool {
  _                  | :look_up        => true
  :clerk             | :add_room       => true
  :custodian         | :make_statement => true
  :clerk             | :decide         => true
  :clerk or :auditor | :locate         => true
  :auditor           | :audit          => true
  _                  | _               => false
}

spec fn has_role(state: State, account_id: Str, role: Role) -> Bool {
  state.people.row(account_id) is some(person) and person.roles.has(role)
}

// The store's rules call this, `author` and `decider` just as the routes do, so a slip in one would
// get past the rules' proofs. Their own claims are there to catch it.
pub fn is_allowed(state: State, account_id: Str, action: Action) -> Bool {
  claim if action is :add_room { result == has_role(state, account_id, :clerk) }

  state.people.get(account_id) is some(person) and person.roles.any(role => may(role, action))
}

// Fails with 403 unless one of the account's roles allows the action.
pub fn permit(state: State, account_id: Str, action: Action) {
  if not is_allowed(state, account_id, action) { fail refusal() }
}

pub fn refusal() -> error.Error {
  error.forbidden("None of your roles allows this.", code: "not_allowed")
}

// The name that this account makes statements in, or none if it may not make any.
pub fn author(state: State, account_id: Str) -> Text? {
  claim (result is not none) == has_role(state, account_id, :custodian)
  claim if result is some(name) { state.people.row(account_id)?.name == name }

  if is_allowed(state, account_id, :make_statement) {
    state.people.get(account_id)?.name
  } else {
    none
  }
}

// The name that this account decides corrections in, or none if it may not decide any.
pub fn decider(state: State, account_id: Str) -> Text? {
  claim (result is not none) == has_role(state, account_id, :clerk)
  claim if result is some(name) { state.people.row(account_id)?.name == name }

  if is_allowed(state, account_id, :decide) { state.people.get(account_id)?.name } else { none }
}
