// The routes for accounts. Nobody signs up by themselves: an admin adds each person, in one role.
import error
import json { Json }
import server/account
import server/http { Anyone, Created, NoLimit, Reply, Request, Response, SignedIn, Staff }
import server/members
import server/verbs { Verbs }
import ./names { OperatorCode }
import ./paging { Page, Wanted }
import ./roles { Role }
import ./state { database, State }

pub fn add_routes(edit router: http.Router<Text>) {
  router.write("POST /logout", log_out)
  router.read("GET /accounts", list)
  router.write("POST /accounts/:id/disable", disable)

  // These hash a password, so they get a longer time limit.
  router.with(members.slow, group => {
    group.write("POST /login", log_in)
    group.write("POST /password", change_password)
    group.write("POST /accounts", add)
  })
}

// server/members limits the rate of logins itself.
fn log_in(_: Anyone<NoLimit>, request: Request) -> Response {
  members.log_in_by_name(request, database)
}

fn log_out(caller: SignedIn<Text>, request: Request) -> Response {
  members.log_out(request, caller, database)
}

data NewPassword is Json { old_password: account.Password, password: account.Password }

fn change_password(caller: SignedIn<Text>, request: Request, new: NewPassword) -> Response {
  members.new_password(request, caller, new.old_password, new.password, database, (_, member) => {
    http.json(200, json.object().put("id", member.id).finish())
  })
}

data AccountJson is Json { id: Text, name: Text, role: Role, operator: Text?, disabled: Bool }

fn account_json(state: State, member: members.Member) -> AccountJson {
  AccountJson {
    id: member.id,
    name: member.name,
    role: Role.of_rank(member.role),
    operator: state.employers.get(member.id),
    disabled: member.disabled,
  }
}

fn list(_: Staff<Text>, wanted: Wanted) -> Page<AccountJson> {
  page = database.members().list(wanted.from, wanted.limit)
  state = database.state()
  Page { items: page.items.map(member => account_json(state, member)), next: page.next }
}

data NewAccount is Json { name: Text, password: Text, role: Role, operator: OperatorCode? }

fn add(admin: Staff<Text>, request: Request, new: NewAccount) -> Response {
  error.check(
    (new.role is :operator) == (new.operator is not none),
    "an operator's account names its operator, and no other does",
  )
  password = members.hash_password(new.password, database)
  database.write(request, admin, (state, tx) => {
    member = members.add_account(edit tx, new.name, password, database).to_member()
    members.set_role(edit tx, member.id, new.role.rank, members.as_staff(admin), database)
    if new.operator is some(code) {
      state.check_operator(code)
      state.employers.insert(member.id, code)
    }

    Created(account_json(state, members.Member { ..member, role: new.role.rank })).respond()
  })
}

// An admin can disable another, whose password may have been stolen. They can't disable themselves,
// so one is always left.
fn disable(admin: Staff<Text>, request: Request, id: Str) -> Response {
  database.write(request, admin, (_, tx) => {
    _ = error.found(tx.members.get(id))
    if id == tx.user_id {
      fail error.conflict("you can't disable yourself", code: "own_account")
    }

    members.disable(edit tx, id, members.allowed_by_app(), database)
    http.empty(204)
  })
}
