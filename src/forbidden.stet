// The routes for forbidden combinations of parts.
import error
import json { Json }
import server/http { Created, Reply, Request, Response }
import server/verbs { Verbs }
import ./access { Chief, Engineer }
import ./bulletin { Parts }
import ./combination { Combination }
import ./paging { Page, Wanted }
import ./state { database }

pub fn add_routes(edit router: http.Router<Text>) {
  router.read("GET /forbidden", list)

  // allow(mass-assignment): the chief engineer sets every field of a combination.
  router.write("POST /forbidden", forbid)
  router.write("DELETE /forbidden/:id", allow_again)
}

data CombinationJson is Json { id: Text, parts: Parts, reason: Text }

fn combination_json(id: Str, combination: Combination) -> CombinationJson {
  CombinationJson { id, parts: combination.parts, reason: combination.reason }
}

fn list(_: Engineer, request: Request, wanted: Wanted) -> Page<CombinationJson> {
  database.read(request, state => {
    page =
      state.forbidden.all().page(wanted.from, wanted.limit, (id, row) => combination_json(id, row))
    Page { items: page.items, next: page.next }
  })
}

// It's accepted even if gearboxes have it now, since that's usually why a bulletin gets written.
fn forbid(chief: Chief, request: Request, combination: Combination) -> Response {
  database.write(request, chief.caller, (state, tx) => {
    id = tx.new_id()
    state.forbidden.insert(id, combination)
    Created(combination_json(id, combination)).respond()
  })
}

fn allow_again(chief: Chief, request: Request, id: Str) -> Response {
  database.write(request, chief.caller, (state, _) => {
    if not state.forbidden.has(id) { fail error.not_found() }
    state.forbidden.remove(id)
    http.empty(204)
  })
}
