// Stored statements, together with the ledger that they add up to.
import ./custody/ledger { Ledger }
import ./custody/replay
import ./custody/statement { Statement }
import ./label { Label }
import ./state { State }

// A position in the ledger is one in both `ids` and `statements`.
pub type Dossier {
  pub readonly ids: List<Text>,
  pub readonly statements: List<Statement>,
  pub readonly ledger: Ledger,
}
  claim replay.accounts_for(@ledger, @statements)

pub fn of_court(state: State) -> Dossier {
  replayed(state.statements.all().keys(), state.statements.all().values())
}

// One item, and all that sealings and openings link it to. Nothing else can affect its timeline.
pub fn of_item(state: State, item: Label) -> Dossier {
  posted = state.linked_to(item, :containers_and_contents).entries.filter(it => it.is_original())
  replayed(posted.map(entry => entry.id), posted.map(entry => entry.said))
}

fn replayed(take ids: List<Text>, take statements: List<Statement>) -> Dossier {
  ledger = replay.ledger_of(statements)
  Dossier { ids, statements, ledger }
}
