// The routes for drafts, which all the engineers share. What a draft says of other bulletins isn't
// checked until it's tried, since it may name another draft.
import error
import json { Json }
import server/http { Created, Reply, Request, Response }
import server/verbs { Verbs }
import ./access { Engineer }
import ./bulletin { Bulletin }
import ./paging { Page, Wanted }
import ./state { database, Draft }

pub fn add_routes(edit router: http.Router<Text>) {
  router.read("GET /drafts", list)
  router.write("POST /drafts", create)
  router.read("GET /drafts/:id", show)
  router.write("PUT /drafts/:id", rewrite)
  router.write("DELETE /drafts/:id", discard)
}

data DraftSummary is Json { id: Text, version: Int, number: Text, title: Text }
data DraftJson is Json { id: Text, version: Int, bulletin: Bulletin }

fn draft_json(id: Str, draft: Draft) -> DraftJson {
  DraftJson { id, version: draft.version, bulletin: draft.bulletin }
}

fn list(_: Engineer, request: Request, wanted: Wanted) -> Page<DraftSummary> {
  database.read(request, state => {
    page = state.drafts.all().page(wanted.from, wanted.limit, (id, Draft { version, bulletin }) => {
      DraftSummary { id, version, number: bulletin.number, title: bulletin.title }
    })

    Page { items: page.items, next: page.next }
  })
}

fn create(engineer: Engineer, request: Request, bulletin: Bulletin) -> Response {
  database.write(request, engineer.caller, (state, tx) => {
    (id, draft) = (tx.new_id(), Draft { version: 1, bulletin })
    state.drafts.insert(id, draft)
    Created(draft_json(id, draft)).respond()
  })
}

fn show(_: Engineer, id: Str) -> DraftJson {
  draft_json(id, error.found(database.state().drafts.get(id)))
}

// `version` is the one that the engineer started from.
data Rewrite is Json { version: Int, bulletin: Bulletin }

fn rewrite(engineer: Engineer, request: Request, id: Str, new: Rewrite) -> Response {
  database.write(request, engineer.caller, (state, _) => {
    was = state.draft_at(id, new.version)
    draft = Draft { version: was.version + 1, bulletin: new.bulletin }
    state.drafts.put(id, draft)
    http.json_of(200, draft_json(id, draft))
  })
}

fn discard(engineer: Engineer, request: Request, id: Str) -> Response {
  database.write(request, engineer.caller, (state, _) => {
    if not state.drafts.has(id) { fail error.not_found() }
    state.drafts.remove(id)
    http.empty(204)
  })
}
