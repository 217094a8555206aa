# Gearbox Service Bulletins

This HTTP service publishes modification bulletins for a helicopter gearbox. A bulletin tells
operators which parts to remove and fit on certain gearboxes, which the service calls units.
Engineers write drafts, the service tries them on every recorded unit, and a chief engineer publishes
those that leave no unit with a forbidden combination of parts or an unmet prerequisite. Each
operator then gets a plan of the jobs still due on its own units, and records its work.
[NOTES.md](NOTES.md) has the rules that must always hold, the finer rules and the size limits.

## Publishing your first bulletins

Build the server and start it. It listens on `HOST` and `PORT` (127.0.0.1:8080), and keeps its data
in `DATA` (data/). The two `ADMIN_` settings add the first admin, and are needed only once.

```sh
stet build
ADMIN_NAME=root ADMIN_PASSWORD='a long password' tmp/main
```

Then run this in another shell. It records a unit, finds that a new gear is unsafe by itself,
publishes it behind a new shaft, and records the first job.

```sh
api() { curl -s "127.0.0.1:8080$2" -H "Authorization: Bearer $1" ${3:+--json} ${3:+"$3"}; echo; }
field() { sed "s/.*\"$1\":\"\([^\"]*\)\".*/\1/"; }
login() { curl -s 127.0.0.1:8080/login -d "name=$1&password=a+long+password" | field token; }

admin=$(login root)
api $admin /operators '{"code":"NORTH","name":"North Sea Air"}'
api $admin /accounts '{"name":"cho","password":"a long password","role":"chief_engineer"}'
api $admin /accounts '{"name":"nils","password":"a long password","role":"operator","operator":"NORTH"}'
chief=$(login cho); north=$(login nils)

api $chief /units '{"serial":7,"operator":"NORTH","parts":["GEAR-1","SHAFT-1"]}'
api $chief /forbidden '{"parts":["GEAR-2","SHAFT-1"],"reason":"The splines fret"}'
gear=$(api $chief /drafts '{"number":"SB-2","title":"New gear","serials":[{"first":1,"last":100}],
  "removes":["GEAR-1"],"fits":["GEAR-2"]}' | field id)
shaft=$(api $chief /drafts '{"number":"SB-1","title":"New shaft","serials":[{"first":1,"last":100}],
  "removes":["SHAFT-1"],"fits":["SHAFT-2"]}' | field id)

api $chief "/trial?draft=$gear"
api $chief /publications '{"drafts":[{"id":"'$shaft'","version":1},{"id":"'$gear'","version":1}]}'
api $north /units/7
api $north /units/7/work '{"bulletin":"SB-1"}'
```

The trial's verdict is `units_at_risk`, because unit 7 would get the forbidden combination. The
publication answers `{"published":["SB-1","SB-2"]}`, and the unit's plan has those two `ready`. After
the work, the unit has GEAR-1 and SHAFT-2, and only SB-2 is left.

## Routes

"Engineer" includes a chief engineer. A list takes `limit` and `from`, and returns `items` and
`next`, which is the next page's `from`. A write may carry an `idempotency-key` header, so that it's
safe to repeat.

| Route | Who | What it does |
|-|-|-|
| `POST /login` | anyone | Takes `name` and `password`, and returns a bearer `token`. |
| `POST /logout`, `POST /password` | any account | Ends this session, or takes `old_password` and a new `password`. |
| `GET`, `POST /accounts` | admin | An account has a `name`, a `password` and a `role`: `operator`, `engineer`, `chief_engineer` or `admin`. An operator's also has its code as `operator`. |
| `POST /accounts/:id/disable` | admin | Shuts the account out. |
| `GET /operators` | admin, engineer | Lists the operators. |
| `POST /operators` | admin | Takes a `code` and a `name`. |
| `GET /forbidden` | engineer | Lists the forbidden combinations. |
| `POST /forbidden`, `DELETE /forbidden/:id` | chief | A combination has `parts` that must never all be fitted, and a `reason`. |
| `POST /units` | engineer | Takes `serial`, `operator`, `parts`, and any bulletins already `done`. |
| `PUT /units/:serial` | engineer | Corrects or transfers a unit. It takes the current `version`, `operator`, `parts` and `done`. |
| `DELETE /units/:serial` | chief | Removes a unit. |
| `GET /units`, `GET /units/:serial` | engineer, its operator | Shows each unit with its [plan](#a-units-plan). |
| `POST /units/:serial/work` | engineer, its operator | Records that a `bulletin` was carried out. |
| `GET`, `POST /drafts` | engineer | A draft is a [bulletin](#a-bulletin). |
| `GET`, `PUT`, `DELETE /drafts/:id` | engineer | `PUT` takes the current `version` and a `bulletin`. |
| `GET /trial?draft=ID&draft=ID` | engineer | Runs a [trial](#a-trial). Any other name in the query gets 400. |
| `POST /publications` | chief | Takes `drafts`, each an `id` and a `version`. If they don't pass, it gets 409 `refused` with the `verdict`. |
| `GET /bulletins`, `GET /bulletins/:number` | any account | Shows what's published, its deadline, and what replaced it. |
| `GET /bulletins/:number/compliance` | engineer, operator | Shows its [compliance](#a-bulletins-compliance). |
| `GET /healthz` | anyone | Says that the server is up. |

### A bulletin

A bulletin needs only its `number`, `title` and `serials`. This revision has every field. It credits
work under SB-2 on serials 1 to 40, and releases the last 20 that SB-2 covered.

```json
{
  "number": "SB-2A", "title": "New gear, with a shim", "instructions": "Shim to 0.10 mm.",
  "serials": [{"first": 1, "last": 80}],
  "requires": ["SB-1"],
  "removes": ["GEAR-1", "GEAR-2"], "fits": ["GEAR-2", "SHIM-1"],
  "replaces": ["SB-2"],
  "credits": [{"work": ["SB-2"], "serials": [{"first": 1, "last": 40}]}],
  "releases": [{"serials": [{"first": 81, "last": 100}], "reason": "Built with the shim"}],
  "comply_by": "2027-03-31"
}
```

`comply_by` is a real date, past or future. If it's left out or null, there's no deadline, and it's
shown as null. A bulletin is overdue on a unit that still needs it once today's date in UTC is after
that. Being overdue stops nothing.

### A trial

A trial tries the drafts together, as if they were published. With no drafts, it says how the fleet
stands today. Its `verdict` has one of these as its `kind`:
- `passed` means that the drafts can be published.
- `flawed_draft` means that a draft doesn't fit the earlier bulletins. For example, its `flaw` is
  `drops_serials` if it neither covers nor releases a serial of a bulletin that it replaces, and
  `drops_deadline` or `drops_parts` if it has serials but forgets that one's deadline or all its parts.
  It's `partial_credit` if a credit leaves out one of the bulletins that were merged into the draft.
- `circular_prerequisites` means that no order would meet every prerequisite.
- `reverses_order` means that `bulletin` would go `ahead_of` one that it now follows, though they
  share a serial and a part, and the other doesn't directly require it. To keep the old order, make
  `bulletin` require `ahead_of`, by a revision if need be.
- `units_at_risk` lists the units that couldn't follow the bulletins, each with its `problem`.

Each entry of `drafts` also has three things to look over, which never stop a publication:
- `effect` has the recorded serials that the draft is due on, credits and releases.
- `unknown_parts` helps to spot a typo. It has the draft's parts that are in no recorded unit, no
  forbidden combination and no published bulletin, replaced or not, each once and in ASCII order.
  There's no catalogue, so a really new part is listed too.
- `nothing_to_remove` helps to spot a job that would leave two parts where one belongs. It has the
  serials, ascending, where the draft would be `ready`, but none of the parts that it removes would
  be there after the jobs above it in the plan's order. It's empty if the draft removes nothing, or
  the verdict is neither `passed` nor `units_at_risk`.

### A unit's plan

- `ready` has the jobs to do, in order.
- `problem` is null, or the first thing that goes wrong: an `unmet_prerequisite`,
  `would_create_forbidden` or `left_with_forbidden`. The jobs from there on are in `held`.
- `forbidden_now` has the forbidden combinations that the unit has today.
- `credited` has the bulletins that its earlier work meets.
- `released` has the revisions that stopped covering it, and why.

Among the `ready` and then the `held` jobs, a later one must wait for an earlier one just when it
requires that one, they both remove or fit the same part, or they each remove or fit a part of the
same forbidden combination. What the unit has fitted doesn't come into this, so a wait may be
needless. Each job has its `number` and `title`, and these:
- `comply_by` is its own deadline or null, and `overdue` goes by that.
- `waits_for` is the first job that it must wait for, or null.
- `do_by` is the earliest of its own deadline and the `do_by` of every job that must wait for it, or
  null. So routine work that blocks an urgent job shows the urgent date.

Work is accepted for any `ready` job that waits for none, even ahead of its turn. Other work gets 409
`out_of_order`, `held` or `not_due`. The reply has the unit's new plan, in the plan's own order.

Both `GET` routes take one `order`, which is `plan` (the default) or `deadline`, and anything else
gets 400. By deadline, `ready` has the earliest `do_by` first and jobs with none last, and ties keep
the plan's order. Nothing else in the reply changes. Either list can be worked from the top.

### A bulletin's compliance

This covers the units with the bulletin's serials, and an operator sees only its own. A replaced
bulletin gets 409 `replaced`.
- `counts` is over all those units, whatever the page. Each is `done`, `credited` (met without being
  done) or `outstanding`, and the outstanding ones may also be `overdue`.
- `items` has the outstanding units by `serial`, each with its `operator`, whether the bulletin is
  `held` there, and what it `waits_for`.

## What the checks can't catch

The service doesn't know that two part numbers are the same gear, so only a forbidden combination
really keeps them apart.
- A mistyped part in a forbidden combination gets no warning, so the combination protects nothing.
  A typo in a unit's record gets none either, and nor does one in a draft that matches a known part.
- A unit or a combination that's recorded after a publication can put a unit at risk.
- Two jobs can still change places if they name no part in common, or if the later requires the
  other, even when that fits the old gear last. So can they in two publications, if one drops the
  shared part or serials while it moves the job, and the next puts them back.
- A new bulletin can be published in the wrong order, and a merge can fit both an old and a new gear.
- A credit is taken at its word. The revision that it names may have done less than the draft does.
- A revision can forget some of its parts, such as its `fits` or those of half a merge. One that
  replaces a bulletin with no parts, such as a cancellation, needs none, whatever came before that.
- Splitting a bulletin loses its credit, since the new bulletin for the released serials can't credit
  the old one's work. It loses the deadline too, unless the new one repeats it.
- `nothing_to_remove` leaves out a unit that has any one of the parts, isn't recorded yet, or has the
  draft `held`. It says nothing of a draft that only fits parts, or of a published job whose part the
  draft takes away.
- Published bulletins aren't checked again. They keep their order and effect, even if they'd now be
  refused.

There are three other limits to know:
- A correction overwrites a unit's record, and no history is kept.
- A repeat under an `idempotency-key` may get 409 `already_done` in place of the first reply, when
  that reply was very large or memory is short. That means that it was done.
- A page of plans or compliance tries each of its units. With hundreds of bulletins that each have
  400 parts, it can take seconds, or pass 30 seconds and get 504, so ask for a smaller `limit`.

## What's proved, and what's only tested

`stet prove --thorough` checks the proofs, and `stet test --thorough --scripts` runs the tests.

**These are proved,** taking the store and sign-in on trust, for data that this program saved:
- Drafts pass just when none has a flaw, they reverse no jobs, and every recorded unit can follow its
  whole sequence, meeting each prerequisite and neither gaining nor ending with a forbidden
  combination. Nothing else is published, whatever happens between the trial and the save.
- What's tried is the versions that the chief named. No route rewrites a draft without a new version,
  or changes a published bulletin.
- A trial names every unit at risk with its first problem, or the first two jobs that are reversed.
  Its `unknown_parts` and `nothing_to_remove` have just the parts and serials given above.
- A plan has just the bulletins in force that the unit still needs, each once, with the problem,
  waits, dates and order by deadline given above. Work is credited only where the bulletin says so.
  A unit that was once covered is still covered, or its plan says why it was released.
- Work is accepted just when its job is `ready` and waits for none. It then has its prerequisites,
  creates no forbidden combination, and changes just the bulletin's parts. The other `ready` jobs stay
  ready. In either order, they can all be recorded from the top, and leave the same parts.
- Compliance counts and lists the units as given above. Its pages, and those of units, have only the
  units that the caller may see, and leave none out.
- What an operator reads of units, bulletins or compliance, even a count or a refusal, doesn't depend
  on any draft or on another operator's units.

**These are checked on every change to the data.** Only a chief engineer publishes, and only a draft
as it stood. Only engineers change drafts or correct units. An operator changes only its own units,
by the work of one bulletin that's due and creates no forbidden combination.

**These are only tested:**
- The proofs cover working out each answer. That a route passes in the right caller, records,
  bulletin, date, order and cursor, sends or saves the answer as it is, and refuses what it should,
  is only tested.
- A trial and a plan are each proved to put prerequisites first. That they use the same order, which
  is the one in NOTES.md and the one that `reverses_order` compares, is only tested.
- Tests check which flaw a draft is told, what `effect` lists, and that `nothing_to_remove` ascends.
  They compare verdicts, plans, work and compliance with a slow model on random histories.
- Simulations check that changes to units never spoil a publication and aren't lost, and that a
  publication is saved whole or not at all through crashes and disk faults.
- The scripts in test/ open data from earlier releases, and run the largest inputs, since no proof
  covers time or memory. With 10,000 units and 500 bulletins, a trial takes about a second, and a page
  about a tenth of one. slow/long_trial.stet has a trial of over a minute, and is run by hand.
