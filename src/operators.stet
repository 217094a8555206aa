// The routes for the companies that fly the gearboxes.
import error
import json { Json }
import server/http { Created, Reply, Request, Response, Staff }
import server/verbs { Verbs }
import ./names { Line, OperatorCode }
import ./state { database, Operator }

pub fn add_routes(edit router: http.Router<Text>) { router.write("POST /operators", add) }

data OperatorJson is Json { code: OperatorCode, name: Line }

fn add(admin: Staff<Text>, request: Request, new: OperatorJson) -> Response {
  database.write(request, admin, (state, _) => {
    if state.operators.has(new.code) { fail error.conflict("that code is in use", code: "taken") }
    state.operators.insert(new.code, Operator { name: new.name })
    Created(new).respond()
  })
}
