// The only way to the right to publish: a chief engineer's drafts pass a trial.
import json { Json }
import ./access { Chief }
import ./bulletin { Bulletin }
import ./state { State }
import ./trial { Verdict }

// A draft, as the chief engineer read it.
pub data Pick is Json { id: Text, version: Int }

// These bulletins passed on those records. `State.publish` takes them on no others.
pub type Clearance { pub readonly bulletins: List<Bulletin>, pub readonly tried_on: Frozen<State> }
  claim @tried_on.is_safe_with(@bulletins) and @tried_on.keeps_publishing_rules_with(@bulletins)

pub type Outcome = cleared(Clearance) | refused(Verdict) | stale_pick

spec fn are_picked(drafts: [Bulletin], state: State, picks: [Pick]) -> Bool {
  drafts.size == picks.size and every at, pick in picks {
    state.drafts.row(pick.id) is some(draft)
      and draft.version == pick.version
      and draft.bulletin == drafts[at]
  }
}

pub fn clear(state: Frozen<State>, chief: Chief, picks: [Pick]) -> Outcome {
  claim if result is :cleared(clearance) {
    identical(clearance.tried_on, state) and are_picked(clearance.bulletins, state.value, picks)
  }

  // Nothing is turned away without cause.
  claim (result is :stale_pick)
    == any pick in picks { state.drafts.row(pick.id)?.version != pick.version }

  claim if result is :refused(_) {
    any drafts: List<Bulletin> {
      are_picked(drafts, state.value, picks)
        and not (state.keeps_publishing_rules_with(drafts) and state.is_safe_with(drafts))
    }
  }

  var bulletins = List<Bulletin>()
  for pick in picks {
    draft = state.drafts.get(pick.id) else return :stale_pick
    if draft.version != pick.version { return :stale_pick }
    bulletins.push(draft.bulletin)
  }

  verdict = state.try_drafts(chief.as_engineer(), bulletins).verdict
  if verdict is not :passed { return :refused(verdict) }
  :cleared(Clearance { bulletins, tried_on: state })
}
