// The routes for the companies that fly the gearboxes.
import error
import json { Json }
import server/http { Created, Reply, Request, Response, Staff }
import server/verbs { Verbs }
import ./access { Maker }
import ./names { Line, OperatorCode }
import ./paging { Page, Wanted }
import ./state { database, Operator }

pub fn add_routes(edit router: http.Router<Text>) {
  router.read("GET /operators", list)
  router.write("POST /operators", add)
}

data OperatorJson is Json { code: OperatorCode, name: Line }

fn list(_: Maker, request: Request, wanted: Wanted) -> Page<OperatorJson> {
  database.read(request, state => {
    page = state.operators.all().page(wanted.from, wanted.limit, (code, operator) => {
      OperatorJson { code, name: operator.name }
    })

    Page { items: page.items, next: page.next }
  })
}

fn add(admin: Staff<Text>, request: Request, new: OperatorJson) -> Response {
  database.write(request, admin, (state, _) => {
    if state.operators.has(new.code) { fail error.conflict("that code is in use", code: "taken") }
    state.operators.insert(new.code, Operator { name: new.name })
    Created(new).respond()
  })
}
