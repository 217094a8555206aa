// Proves that what an operator reads doesn't depend on what's hidden from it. Nothing calls this
// code.
import error
import time { Date }
import server/http { SignedIn }
import ./access
import ./bulletin { Number }
import ./bulletins { BulletinJson, BulletinSummary }
import ./compliance { Report }
import ./fleet as fleets { Fleet, Unit }
import ./paging { Page, Wanted }
import ./roles { Role }
import ./serials { Serial }
import ./state { Draft, State }
import ./units { UnitJson }
import ./urgency { Order }

// The server is proved to have no reads but these, so a new one has to be put in one of the groups.
pub spec fn accounts_for(route: Text) -> Bool {
  is_a_case_of_get = route is "GET /units" | "GET /units/:serial" | "GET /bulletins"
    | "GET /bulletins/:number" | "GET /bulletins/:number/compliance"
  refuses_operators = route is "GET /accounts" | "GET /operators" | "GET /drafts"
    | "GET /drafts/:id" | "GET /forbidden" | "GET /trial"
  is_a_case_of_get or refuses_operators or route == "GET /healthz"
}

// Every GET route that an operator may call and that reads the stored data.
pub type Get =
  | unit_list(Wanted, Order)
  | unit(Serial, Order)
  | bulletin_list(Wanted)
  | bulletin(Number)
  | compliance(Number, Wanted)

type Reply =
  | unit_list(Page<UnitJson>)
  | unit(UnitJson)
  | bulletin_list(Page<BulletinSummary>)
  | bulletin(BulletinJson)
  | compliance(Report)
  | refused(error.Error)

// A refusal could give a secret away too, so it counts as a reply.
fn reply_to(state: State, caller: SignedIn<Text>, get: Get, today: Date) -> Reply fails nothing {
  {
    match get {
      :unit_list(wanted, order) =>
        Reply.unit_list(units.page_for(state, caller, wanted, order, today))
      :unit(serial, order) => Reply.unit(units.unit_for(state, caller, serial, order, today))
      :bulletin_list(wanted) => Reply.bulletin_list(bulletins.page_of(state, wanted))
      :bulletin(number) => Reply.bulletin(bulletins.bulletin_of(state, number))
      :compliance(number, wanted) =>
        Reply.compliance(compliance.report_for(state, caller, number, wanted, today))
    }
  } catch refusal {
    :refused(refusal)
  }
}

// Writing, rewriting or discarding a draft makes no difference to any of those replies.
pub fn draft_changes_no_reply(
  edit state: State,
  caller: SignedIn<Text>,
  get: Get,
  today: Date,
  id: Str,
  draft: Draft?,
) -> ProofOnly<Bool> fails nothing {
  claim result

  before = reply_to(state, caller, get, today)
  match draft {
    some(written) => state.drafts.put(id, written)
    none => state.drafts.remove(id)
  }

  after = reply_to(state, caller, get, today)
  proof_only(identical(before, after))
}

// Nor does anything about the units of other operators: `fleet` need only have the same ones for
// the caller's.
pub fn other_units_change_no_reply(
  edit state: State,
  caller: SignedIn<Text>,
  get: Get,
  today: Date,
  take fleet: Fleet,
) -> ProofOnly<Bool> fails nothing {
  claim result

  employer = state.employers.get(caller.id) else return proof_only(true)
  if caller.role != Role.operator.rank { return proof_only(true) }
  spec is_hidden = every serial: Int {
    identical(own_unit(state.fleet, employer, serial), own_unit(fleet, employer, serial))
  }

  if get is :unit_list(wanted, _) {
    viewer = access.viewer_for(state, caller) catch _ { return proof_only(false) }
    first = wanted.first_serial()
    planner = state.planner()
    prove if is_hidden {
      identical(
        state.fleet.page(viewer, first, wanted.limit, planner),
        fleet.page(viewer, first, wanted.limit, planner),
      )
    } by {
      fleets.pages_agree(state.fleet, fleet, viewer, first, wanted.limit, planner)
    }
  }

  if get is :compliance(_, wanted) {
    viewer = access.viewer_for(state, caller) catch _ { return proof_only(false) }
    first = wanted.first_serial()
    planner = state.planner()
    prove every at in 0..planner.programme.steps.size {
      if is_hidden
          and compliance.survey(
            state.fleet, viewer, planner, at, first, wanted.limit, today,
          ) returns found {
        if compliance.survey(fleet, viewer, planner, at, first, wanted.limit, today) returns other {
          identical(found, other)
        }
      }
    } by {
      compliance.surveys_agree(state.fleet, fleet, viewer, planner, at, first, wanted.limit, today)
    }
  }

  before = reply_to(state, caller, get, today)
  state.fleet = fleet
  after = reply_to(state, caller, get, today)
  proof_only(not is_hidden or identical(before, after))
}

spec fn own_unit(fleet: Fleet, operator: Text, serial: Int) -> Unit? {
  unit = try fleet.table().row(serial)
  if unit.operator == operator { unit } else { none }
}
