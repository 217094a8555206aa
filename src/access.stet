// Who may do what. A handler's first parameter is one of these, and it doesn't test roles itself.
// The roles aren't a ladder: an admin looks after accounts, and has no say in engineering.
import error
import server/http { SignedIn }
import server/verbs
import ./roles { Role }
import ./state { State }

// Anyone who works for the gearbox's maker, and not for an operator.
pub check Maker {}

pub Maker is verbs.Caller<Text> {
  checks = ["not an operator"]
  fn admit(take by: SignedIn<Text>, _given: (), edit _tx: verbs.NoDatabase) -> Maker {
    if by.role == Role.operator.rank { fail error.forbidden() }
    Maker {}
  }
}

// An engineer or a chief engineer.
pub check Engineer { pub readonly caller: SignedIn<Text> }

pub Engineer is verbs.Caller<Text> {
  checks = ["engineer"]
  fn admit(take by: SignedIn<Text>, _given: (), edit _tx: verbs.NoDatabase) -> Engineer {
    if not roles.is_engineer(by.role) { fail error.forbidden() }
    Engineer { caller: by }
  }
}

pub check Chief { pub readonly caller: SignedIn<Text> }

pub Chief is verbs.Caller<Text> {
  checks = ["chief engineer"]
  fn admit(take by: SignedIn<Text>, _given: (), edit _tx: verbs.NoDatabase) -> Chief {
    if by.role != Role.chief_engineer.rank { fail error.forbidden() }
    Chief { caller: by }
  }
}

pub fn Chief.as_engineer(self) -> Engineer { Engineer { caller: @caller } }

// Whose units someone may see: one operator's, or with none, everybody's.
pub check Viewer { pub readonly operator: Text? }

pub fn viewer_for(state: State, caller: SignedIn<Text>) -> Viewer {
  claim succeeds
    == (caller.role == Role.engineer.rank
      or caller.role == Role.chief_engineer.rank
      or state.employers.row(caller.id) is not none)

  claim if succeeds {
    match result.operator {
      some(code) => state.employers.row(caller.id) == code
      none => caller.role == Role.engineer.rank or caller.role == Role.chief_engineer.rank
    }
  }

  if roles.is_engineer(caller.role) { return Viewer { operator: none } }
  Viewer { operator: state.employers.get(caller.id) else fail error.forbidden() }
}

pub fn Viewer.sees(self, operator: Str) -> Bool { @operator is none or @operator == operator }
