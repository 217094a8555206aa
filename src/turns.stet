// Changes to the units take turns with publications, so that the fleet holds still from the start
// of a trial until its bulletins are saved. The store would stop a change that made the trial
// itself, since it may be long. Reads, and other writes, take no turn.
import error
import server/http { Request, Response, SignedIn }
import server/saved_state { Edit }
import server/slots
import ./state { database, State }

// A change to a unit takes one share of the fleet, and a publication takes them all.
const all_shares = 1 << 30

// Use this in place of `database.write` to change a unit. Such changes don't wait for each other.
pub fn change_unit(
  request: Request,
  caller: SignedIn<Text>,
  change: Edit<State, Response>,
) -> Response {
  with_shares(1, () => database.write(request, caller, change))
}

// Publications queue among themselves first, so that a change to a unit waits for only one of them.
pub fn hold_fleet_still(publish: fn() -> Response fails error.Error) -> Response {
  slots.run_when_free("publishing", () => 1, forever, () => with_shares(all_shares, publish))
    else fail no_turn()
}

fn with_shares(shares: Size, write: fn() -> Response fails error.Error) -> Response {
  slots.run_when_free_by_size("fleet", shares, all_shares, forever, write) else fail no_turn()
}

// The server is shutting down, or the request has reached its time limit.
fn no_turn() -> error.Error {
  error.unavailable("it didn't get its turn, so nothing was saved")
}
