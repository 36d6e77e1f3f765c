// The routes for reports. Each is worked out afresh from the statements.
import error
import settings
import zone { Zone }
import server/http { Request, Response, SignedIn }
import server/verbs { Verbs }
import ./access
import ./audit
import ./custody/span { Span }
import ./dossier
import ./inventory
import ./item_report
import ./label { Label }
import ./query { refuse_unknown_parameters }
import ./state { database }
import ./window { all_time, Window }

// A report may go through every statement that the court has. Its JSON is written inside
// `database.read`, since anywhere else a long one would run into the limit of 250 ms.
pub const limits = http.Options { time_limit: 120s, memory: 2 << 30 }

pub fn add_routes(edit router: http.Router<Text>) {
  router.with(limits, group => {
    group.read("GET /items/:id/timeline", show_timeline)
    group.read("GET /rooms/:id/inventory", show_inventory)
    group.read("GET /audit", show_audit)
  })
}

fn span_of(request: Request, window: Window) -> Span {
  refusal = error.bad_request("isn't date, at, from or until")
  refuse_unknown_parameters(request, ["date", "at", "from", "until"], refusal)
  window.span(settings.Given<Zone>.get(), Clock.now())
}

fn show_timeline(caller: SignedIn<Text>, request: Request, id: Label, window: Window) -> Response {
  span = span_of(request, window)
  database.read(request, state => {
    access.permit(state, caller.id, :locate)
    _ = error.found(state.items.get(id))
    http.json_of(200, item_report.of(dossier.of_item(state, id), id, span))
  })
}

fn show_inventory(caller: SignedIn<Text>, request: Request, id: Label, window: Window) -> Response {
  span =
    span_of(request, if window == all_time { Window { ..window, at: Clock.now() } } else { window })
  database.read(request, state => {
    access.permit(state, caller.id, :locate)
    _ = error.found(state.rooms.get(id))
    http.json_of(200, inventory.of(dossier.of_court(state), id, span))
  })
}

fn show_audit(caller: SignedIn<Text>, request: Request, window: Window) -> Response {
  span = span_of(request, window)
  database.read(request, state => {
    access.permit(state, caller.id, :audit)
    court = dossier.of_court(state)
    http.json_of(200, audit.of(court, span, item => state.items.get(item)?.kind == :exhibit))
  })
}
