// The routes for trying drafts and publishing them. Several can go together, in the order given.
import error
import json { Json }
import url
import server/http { Created, Reply, Request, Response }
import server/saved_state
import server/verbs { Verbs }
import ./access { Chief, Engineer }
import ./bulletin { Part }
import ./clearance { Pick }
import ./state { database, State }
import ./trial { Effect, Judgement, Verdict }
import ./turns
import ./unknown_parts

pub fn add_routes(edit router: http.Router<Text>) {
  // A trial takes time for each unit and each bulletin.
  router.with(http.Options { time_limit: 5m, slow: :finish }, group => {
    group.read("GET /trial", try_drafts)

    // A request that holds a turn gets 40 times `cpu` in all, which has to cover the time limit.
    group.with(http.Options { cpu: 8s }, slow => slow.write("POST /publications", publish))
  })
}

const max_drafts = 50

type DraftIds = List<Text> where it.size <= max_drafts
data TrialWanted is http.Query { draft: DraftIds = [] }

data TriedDraft is Json {
  id: Text,
  version: Int,
  number: Text,
  effect: Effect,
  unknown_parts: List<Part>,
  nothing_to_remove: List<Int>,
}

data Report is Json { verdict: Verdict, drafts: List<TriedDraft> }

fn try_drafts(engineer: Engineer, request: Request, wanted: TrialWanted) -> Report {
  // The router ignores other names, so a misspelt one would pass a trial of no drafts.
  (_, query) = request.target().cut('?')
  error.check(
    url.parse_query(query else "").all(param => param.name == "draft"),
    "a trial's query may have no name but draft",
  )

  database.read(request, state => report_on(state, engineer, wanted.draft))
}

fn report_on(state: State, engineer: Engineer, ids: [Text]) -> Report {
  drafts = ids.map(id => error.found(state.drafts.get(id)))
  bulletins = drafts.map(draft => draft.bulletin)

  // Each of these three lists has an item for each draft, in order.
  unknown = unknown_parts.of_each(state, engineer, bulletins)
  Judgement { verdict, nothing_to_remove } =
    state.try_drafts(engineer, bulletins, :with_nothing_to_remove)
  effects = trial.effects_of(
    state.published_and(bulletins),
    state.published_count(),
    state.fleet.all(engineer),
  )

  tried = List.filled_by(ids.size, at => TriedDraft {
    id: ids[at],
    version: drafts[at].version,
    number: bulletins[at].number,
    effect: effects[at],
    unknown_parts: unknown[at],
    nothing_to_remove: nothing_to_remove[at],
  })

  Report { verdict, drafts: tried }
}

type Picks = List<Pick> where 1 <= it.size <= max_drafts
data Proposal is Json { drafts: Picks }
data Published is Json { published: List<Text> }
data Refusal is Json { error: Text, message: Text, verdict: Verdict }

fn publish(chief: Chief, request: Request, proposal: Proposal) -> Response {
  turns.hold_fleet_still(() => try_and_save(chief, request, proposal))
}

// The trial comes before the change, so that it doesn't hold up every writer. Every refusal comes
// inside the change, so that a repeat under the same idempotency key gets the first answer.
fn try_and_save(chief: Chief, request: Request, proposal: Proposal) -> Response {
  records = database.state()
  outcome =
    saved_state.read(request, records, _ => clearance.clear(records, chief, proposal.drafts))
  database.write(request, chief.caller, (state, tx) => {
    for pick in proposal.drafts { _ = state.draft_at(pick.id, pick.version) }
    match outcome {
      :stale_pick => fail error.conflict("a draft has changed", code: "stale_version")
      :refused(verdict) => {
        state.check_same_records_as(records.value)
        refusal = Refusal { error: "refused", message: "the drafts didn't pass the trial", verdict }
        http.json(409, json.encode(refusal))
      }
      :cleared(cleared) => {
        state.publish(cleared, tx)
        for pick in proposal.drafts { state.drafts.remove(pick.id) }
        Created(Published { published: cleared.bulletins.map(each => each.number) }).respond()
      }
    }
  })
}
