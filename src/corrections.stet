// The routes for corrections. An author strikes a statement through, and a clerk countersigns.
import error
import json { Json }
import server/http { Created, Reply, Request, Response, SignedIn }
import server/verbs { Verbs }
import ./access
import ./correction { Correction, Decision, Entry, Reason, Replacement, Stage }
import ./query { refuse_unknown_parameters }
import ./replies { CorrectionReply, correction_reply }
import ./reports
import ./state { database, State }
import ./statements { NewStatement }

pub fn add_routes(edit router: http.Router<Text>) {
  router.write("POST /corrections", ask)
  router.write("POST /corrections/:id/approve", approve)
  router.write("POST /corrections/:id/reject", reject)
  router.with(reports.limits, group => group.read("GET /corrections", list))
}

data NewCorrection is Json { statement: Text, reason: Reason, replacement: NewStatement? }

fn ask(caller: SignedIn<Text>, request: Request, new: NewCorrection) -> Response {
  database.write(request, caller, (state, tx) => {
    author = access.author(state, tx.user_id) else fail access.refusal()
    entry = error.found(state.entry(new.statement))
    check_correctable(state, entry, author)

    var replacement: Replacement? = none
    if new.replacement is some(wanted) {
      replacement = Replacement {
        id: tx.new_id(),
        said: statements.from_request(state, tx, wanted),
      }
    }

    id = tx.new_id()
    state.corrections.insert(id, Correction {
      author,
      reason: new.reason,
      recorded_at: tx.now,
      statement: new.statement,
      place: entry.slot(),
      replacement,
    })

    Created(correction_reply(state.full_correction(id))).respond()
  })
}

fn check_correctable(state: State, entry: Entry, author: Str) {
  if entry.said.author != author {
    fail error.forbidden("Only its author can correct a statement.", code: "not_author")
  }

  if entry.said.act is :intake {
    fail error.new(422, "An intake can't be corrected.", code: "is_intake")
  }

  if state.corrections.count_by(it => it.statement, entry.id) > 0 {
    fail error.conflict("It has a pending or approved correction.", code: "already_corrected")
  }
}

fn approve(caller: SignedIn<Text>, request: Request, id: Str) -> Response {
  decide(caller, request, id, is_approval: true)
}

fn reject(caller: SignedIn<Text>, request: Request, id: Str) -> Response {
  decide(caller, request, id, is_approval: false)
}

fn decide(caller: SignedIn<Text>, request: Request, id: Str, is_approval: Bool) -> Response {
  database.write(request, caller, (state, tx) => {
    clerk = access.decider(state, tx.user_id) else fail access.refusal()
    asked = error.found(state.corrections.get(id))
    if asked.author == clerk {
      fail error.forbidden("Another clerk has to decide your correction.", code: "own_correction")
    }

    if asked.decision is not none {
      fail error.conflict("That has been decided.", code: "already_decided")
    }

    if is_approval and asked.replacement is some(new) and statements.is_repeat(state, new.said) {
      fail error.conflict("Its author has since stated that.", code: "already_stated")
    }

    decision = Decision { is_approval, by: clerk, at: tx.now }
    state.corrections.put(id, Correction { ..asked, decision })
    http.json_of(200, correction_reply(state.full_correction(id)))
  })
}

data Filter { state: Stage? }
Filter is http.Query { null_is_none = false }

data CorrectionList is Json { corrections: List<CorrectionReply> }

fn list(caller: SignedIn<Text>, request: Request, filter: Filter) -> Response {
  refuse_unknown_parameters(request, ["state"], error.bad_request("isn't state"))
  database.read(request, state => {
    access.permit(state, caller.id, :look_up)
    corrections = state.corrections_at(filter.state).map(correction_reply)
    http.json_of(200, CorrectionList { corrections })
  })
}
