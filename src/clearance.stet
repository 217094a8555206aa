// The only way to the right to publish: a chief engineer's drafts pass a trial.
import json { Json }
import ./access { Chief }
import ./bulletin { Bulletin }
import ./revisions { are_sound_from }
import ./state { State }
import ./trial { all_can_follow, Verdict }
import ./ordering

// A draft, as the chief engineer read it.
pub data Pick is Json { id: Text, version: Int }

// These bulletins passed on that edition of the records. `State.publish` takes no other edition.
pub type Clearance { pub readonly edition: Int, pub readonly bulletins: List<Bulletin> }

pub type Outcome = cleared(Clearance) | refused(Verdict) | stale_pick

pub fn clear(state: State, chief: Chief, picks: [Pick]) -> Outcome {
  claim if result is :cleared(clearance) {
    clearance.edition == state.edition
      and clearance.bulletins.size == picks.size
      and every at, pick in picks {
        state.drafts.row(pick.id) is some(draft)
          and draft.version == pick.version
          and draft.bulletin == clearance.bulletins[at]
      }
  }

  claim if result is :cleared(clearance) {
    ordering.arrange(state.published_and(clearance.bulletins)) is some(steps)
      and all_can_follow(steps, state.combinations(), state.fleet.all(chief.as_engineer()))
  }

  claim if result is :cleared(clearance) {
    are_sound_from(state.published_and(clearance.bulletins), state.published_count())
  }

  var bulletins = List<Bulletin>()
  for pick in picks {
    draft = state.drafts.get(pick.id) else return :stale_pick
    if draft.version != pick.version { return :stale_pick }
    bulletins.push(draft.bulletin)
  }

  verdict = state.try_drafts(chief.as_engineer(), bulletins)
  if verdict is not :passed { return :refused(verdict) }
  :cleared(Clearance { edition: state.edition, bulletins })
}
