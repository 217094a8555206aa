# Gearbox Service Bulletins

An HTTP service that publishes modification bulletins for a helicopter gearbox. Engineers write
drafts, the service tries them on every recorded gearbox, and a chief engineer publishes those that
pass. Each operator sees the bulletins still due on its own units, in order and with their
deadlines, and records its work.
[NOTES.md](NOTES.md) has the rules that must always hold, and the finer ones.

## Running it

    stet build
    ADMIN_NAME=root ADMIN_PASSWORD='a long password' tmp/main

It listens on `HOST` and `PORT` (127.0.0.1:8080), and keeps its data in `DATA` (data/). The two
`ADMIN_` settings add the first admin, and are needed only once. Then, in another shell:

```sh
api() { curl -s "127.0.0.1:8080$2" -H "Authorization: Bearer $1" ${3:+--json "$3"}; echo; }
field() { sed "s/.*\"$1\":\"\([^\"]*\)\".*/\1/"; }
login() { curl -s 127.0.0.1:8080/login -d "name=$1&password=a+long+password" | field token; }

admin=$(login root)
api $admin /operators '{"code":"NORTH","name":"North Sea Air"}'
api $admin /accounts '{"name":"cho","password":"a long password","role":"chief_engineer"}'
api $admin /accounts '{"name":"nils","password":"a long password","role":"operator","operator":"NORTH"}'
chief=$(login cho); north=$(login nils)

api $chief /units '{"serial":7,"operator":"NORTH","parts":["GEAR-1","SHAFT-1"]}'
api $chief /forbidden '{"parts":["GEAR-2","SHAFT-1"],"reason":"The splines fret"}'
gear=$(api $chief /drafts '{"number":"SB-2","title":"New gear","serials":[{"first":1,"last":100}],
  "removes":["GEAR-1"],"fits":["GEAR-2"]}' | field id)
shaft=$(api $chief /drafts '{"number":"SB-1","title":"New shaft","serials":[{"first":1,"last":100}],
  "removes":["SHAFT-1"],"fits":["SHAFT-2"]}' | field id)

api $chief "/trial?draft=$gear"    # Unit 7 would get a forbidden combination.
api $chief /publications '{"drafts":[{"id":"'$shaft'","version":1},{"id":"'$gear'","version":1}]}'
api $north /units/7                # Its plan has SB-1, and then SB-2.
api $north /units/7/work '{"bulletin":"SB-1"}'
```

## The API

"Engineer" includes a chief engineer. A list takes `limit` and `from`, and returns `items` and
`next`, which is the next page's `from`. A write may carry an `idempotency-key` header.

| Route | Who | What it takes or does |
|-|-|-|
| `POST /login` | anyone | `name`, `password`. Returns a bearer `token` |
| `POST /logout`, `POST /password` | any account | The second takes `old_password` and `password` |
| `GET`, `POST /accounts` | admin | `name`, `password`, `role` (`operator`, `engineer`, `chief_engineer` or `admin`), and an operator's code as `operator` |
| `POST /accounts/:id/disable` | admin | Shuts the account out |
| `GET /operators` | admin, engineer | |
| `POST /operators` | admin | `code`, `name` |
| `GET /forbidden` | engineer | |
| `POST /forbidden`, `DELETE /forbidden/:id` | chief | `parts` that must never all be fitted, and a `reason` |
| `POST /units` | engineer | `serial`, `operator`, `parts`, and any bulletins already `done` |
| `PUT /units/:serial` | engineer | Corrects or transfers a unit: its current `version`, `operator`, `parts`, `done` |
| `DELETE /units/:serial` | chief | |
| `GET /units`, `GET /units/:serial` | engineer, its operator | Each unit, with its plan. `order` is `plan` (the default) or `deadline`. Any other value, or more than one, gets 400 |
| `POST /units/:serial/work` | engineer, its operator | The `bulletin` that was carried out, which has to be `ready` and wait for none. Otherwise 409 `out_of_order`, `held` or `not_due` |
| `GET`, `POST /drafts` | engineer | A bulletin |
| `GET`, `PUT`, `DELETE /drafts/:id` | engineer | `PUT` takes the current `version` and a `bulletin` |
| `GET /trial?draft=ID&draft=ID` | engineer | The `verdict` on those drafts together, and the serials that each is due on, credits and releases, its `unknown_parts` and its `nothing_to_remove`. With none, how the fleet stands today. Any other name in the query gets 400 |
| `POST /publications` | chief | `drafts`, each an `id` and a `version`. If they don't pass, 409 `refused` with the `verdict`. Changes to units wait for it |
| `GET /bulletins`, `GET /bulletins/:number` | any account | What's published, its deadline, and what replaced it |
| `GET /bulletins/:number/compliance` | engineer, operator | How far the units that the bulletin covers have got with it. An operator's report has only its own. A replaced bulletin gets 409 `replaced` |
| `GET /healthz` | anyone | |

A bulletin needs only its `number`, `title` and `serials`. This revision has everything. It credits
work under SB-2 on serials 1 to 40, and releases the last 20 that SB-2 covered:

```json
{
  "number": "SB-2A", "title": "New gear, with a shim", "instructions": "Shim to 0.10 mm.",
  "serials": [{"first": 1, "last": 80}],
  "requires": ["SB-1"],
  "removes": ["GEAR-1", "GEAR-2"], "fits": ["GEAR-2", "SHIM-1"],
  "replaces": ["SB-2"],
  "credits": [{"work": ["SB-2"], "serials": [{"first": 1, "last": 40}]}],
  "releases": [{"serials": [{"first": 81, "last": 100}], "reason": "Built with the shim"}],
  "comply_by": "2027-03-31"
}
```

`comply_by` is a real date, past or future. Left out or null, there's no deadline, and it's shown as
null. A bulletin is overdue on a unit that still needs it once today's date in UTC is after that.
Being overdue stops nothing.

Three checks keep a revision from leaving the wrong parts fitted, even if none is forbidden:
- The verdict `reverses_order`: two bulletins in force would change places, and their latest
  revisions share a serial and both remove or fit the same part. It names the one that went ahead as
  `bulletin`, and the other as `ahead_of`. It's allowed if the one that's now later directly requires
  the other. To keep the old order, make `bulletin` require `ahead_of`, by a revision if need be.
- The flaw `partial_credit`: the draft or an earlier revision of it merged `bulletin` with another,
  and a credit that applies to one of its serials names neither it nor any revision of it.
- The flaw `drops_parts`: the draft has serials and no parts, and replaces a `bulletin` that has some.

A draft's `unknown_parts` helps to spot a mistyped part. It has those that the draft removes or fits
which are in no recorded unit, no forbidden combination, and no published bulletin's `removes` or
`fits`, replaced or not. Drafts make nothing known. It changes no verdict and stops no publication.
There's no catalogue, so a really new part is listed too, and a typo that matches a known part isn't.

A draft's `nothing_to_remove` helps to spot a job that would leave two parts where one belongs. It
lists, ascending, the recorded serials where the draft would be `ready` once the tried drafts are
published, but none of the parts that it removes would be there after the jobs above it in the plan's
order. It's empty if the draft removes nothing, or the verdict is neither `passed` nor
`units_at_risk`. It changes no verdict and stops no publication.

**What these checks can't catch.** The service doesn't know that two part numbers are the same gear,
so only a forbidden combination really keeps them apart.
- Two jobs can still change places if they name no part in common, or if the later requires the
  other, even when that fits the old gear last. So can they in two publications, if one drops the
  shared part or serials while it moves the job, and the next puts them back.
- A new bulletin can be published in the wrong order, and a merge can fit both an old and a new gear.
- A credit is taken at its word. The revision that it names may have done less than the draft does.
- A revision can forget some of its parts, such as its `fits` or those of half a merge. One that
  replaces a bulletin with no parts, such as a cancellation, needs none, whatever came before that.
- `nothing_to_remove` only warns. It leaves out a unit that has any one of the parts, isn't recorded
  yet, or has the draft `held`. It says nothing of a draft that only fits parts, or of a published
  job whose part the draft takes away.
- Bulletins that are already published aren't checked again. They keep their order and effect, even
  if they'd now be refused.

A unit's `plan` has:
- `ready`: the bulletins to do, in order.
- `problem`: null, or the first thing that goes wrong, which is an `unmet_prerequisite`,
  `would_create_forbidden` or `left_with_forbidden`. The bulletins from there on are in `held`.
- `forbidden_now`: the forbidden combinations that it has today.
- `credited`: the bulletins that its earlier work meets.
- `released`: the revisions that stopped covering it, and why.

Work can be done ahead of its turn. Among a unit's `ready` and then `held` bulletins, a later one
must wait for an earlier one just when:
- it requires that one, a prerequisite meaning its latest revision; or
- they both remove or fit the same part; or
- some forbidden combination has a part that one removes or fits, and a part that the other does.

What the unit has fitted doesn't come into this, so **a wait may be needless**, as when the unit
could never have the rest of that combination.

Each entry of `ready` and `held` has its `number` and `title`, and:
- `comply_by`: its own deadline, or null.
- `overdue`: whether it's overdue, by its own deadline.
- `waits_for`: the first bulletin in this plan that it must wait for, or null.
- `do_by`: the earliest of its own deadline and the `do_by` of every entry that must wait for it, or
  null. So routine work that blocks an urgent job shows the urgent date.

With `order=deadline`, each plan's `ready` has the earliest `do_by` first, past or future, and entries
with none last. Ties keep the plan's order. So an urgent job comes up with the work that it must wait
for, and the list can be worked and recorded from the top. Nothing else in the reply changes.

A bulletin's compliance has:
- `counts`, over all its units whatever the page: `done`, `credited` (met without being done),
  `outstanding` (the rest), and `overdue` (those outstanding that are overdue).
- `items` and `next`: the outstanding units by serial. Each has its `serial` and `operator`, whether
  the bulletin is `held` on it, and the bulletin's `waits_for` there.

## How far you can rely on it

**Proved**, taking the store and sign-in on trust.

Publishing:
- At the moment that drafts are published, every recorded gearbox can follow its whole sequence: each
  prerequisite is met, no step creates a forbidden combination, and none is left at the end. That
  holds whichever route publishes, and whatever happens between the trial and the save.
- Nothing is published that reverses jobs, credits half a merge or drops its parts, as given above,
  whichever route publishes. A `reverses_order` verdict names the first pair that's reversed.
- A trial passes just when both of those would be so and no draft is flawed. Prerequisites are called
  circular only if no order would do.
- What's tried is the versions that the chief engineer named. They're saved only if every unit,
  combination and bulletin is still as it was in the trial.
- A draft is flawed unless it covers or releases every serial of the bulletins that it replaces,
  has a new number, and credits only its own earlier revisions. If it has serials and replaces a
  bulletin with a deadline, it needs a deadline too.
- A trial that finds units at risk names them all. The problem that it or a plan gives for a unit is
  true of that unit, and comes at the first step that goes wrong.
- `unknown_parts` has just the parts that the draft removes or fits and the records don't know, each
  once, in ASCII order.
- `nothing_to_remove` has just the serials given above.
- No route changes or removes a published bulletin, or rewrites a draft without a new version.

Plans:
- A plan lists just the bulletins in force that the gearbox still needs, each once.
- A gearbox has met a bulletin just when it has had that bulletin done, or all the work that one of
  that bulletin's own credits names for its serial. `credited` is just the bulletins in force that
  cover it and that it has met without doing them.
- However often a bulletin is revised, a gearbox that it once covered is still covered, or its plan
  says why it was released. `released` has just the revisions that released it after an earlier one
  covered it, and only until a later one covers it again.
- Each entry's `comply_by`, `overdue`, `waits_for` and `do_by` are as given above.
- In either order, a plan has the same entries with the same fields, none missing or repeated, and
  only the order of `ready` differs. By deadline, that order is just as given above.
- In either order, no job in `ready` is above its prerequisite, and doing them from the top creates
  no forbidden combination. Each is accepted in its turn, if no record changes meanwhile, and the
  gearbox ends with the same parts.

Work:
- Work is accepted just when the bulletin is `ready` and waits for none. Such work has its
  prerequisites, and creates no forbidden combination. It adds that one bulletin to `done`, and
  changes just the parts that the bulletin names.
- After any accepted work, the gearbox's other bulletins are still due, those that were `ready` still
  are, and doing them in the plan's order leaves the same parts as if none had gone early.

Compliance and privacy:
- Compliance lists just the caller's units that still need the bulletin, which are those whose plans
  have it, and its pages leave none out. `held` and `waits_for` follow the same rules as in a plan.
  Each of the caller's units that the bulletin covers is counted once, as done, credited or
  outstanding, and the outstanding ones are overdue just when the deadline has passed.
- Looking up or listing units for an operator gives only that operator's, and the pages leave none
  out.
- What an operator reads of units, bulletins or compliance, even a count or a refusal, doesn't depend
  on any draft or on another operator's units.

**Where the proofs stop:**
- They're about the records, so a mistyped part in a unit or a combination can hide a real risk. A
  unit or a combination that's recorded after a publication can put a gearbox at risk.
- A trial and a plan are each proved to put prerequisites first. That they use the same order, the
  order of publication with each revision in the old one's place, is only tested. So is that
  `reverses_order` compares the orders that plans really have before and after.
- They cover working out each answer. That a route passes in the right caller and records, sends or
  saves the answer as it is, and passes `next` and `from` between pages, is only tested.
- They say nothing of time or memory, so a very large request can still fail.
- They rely on the data having been saved by this program, and on the store making changes one after
  another.
- It's `stet prove` that rejects a new route which publishes without a trial, or a new read route
  that src/privacy.stet doesn't list. `stet build` doesn't.
- Today's ways of changing a unit are proved to go through src/turns.stet, which makes them wait for
  a publication. A new way could skip that, and so cause `records_changed`, but never an unsafe
  bulletin.

**Checked as it runs**, on every change to the data:
- Only a chief engineer publishes, and what's published is a draft as it stood, under a new number.
- Only engineers change drafts or correct units.
- An operator changes only its own units, and only by the work of one bulletin that's in force and
  due: just that bulletin is added to `done`, just its parts change, and no forbidden combination
  appears. The order of the work isn't checked again here.

**Only tested:**
- Which flaw a draft is told, what `effect` lists, and that `nothing_to_remove` is ascending with no
  repeats. These, and the verdicts, plans and work above, are compared with a slow model on random
  histories, both directly and through the routes.
- Which 409 refused work gets. That compliance finds the bulletin that was asked for, and refuses an
  admin or a bulletin that's unknown or replaced. That the routes use today's date in UTC, and that
  `comply_by` has to be a real date.
- That the routes use the `order` that was asked for and refuse any other, and that a reply without
  one, or to recorded work, has the plan's order.
- That data from earlier releases opens. test/old_data.stet runs on some from before there were
  deadlines, and test/old_flaws.stet on some with a revision that forgot its parts.
- That changes to units never spoil a trial, that a refusal has the verdict on the units as they
  stand, that no change is lost or refused for having waited, and that reads don't wait.
- That a trial refuses any name in its query but `draft`.
- That the staff's routes refuse an operator, and that no other route shows it a draft or another's
  unit.
- That a publication is saved whole or not at all through crashes and disk faults.
- Size. test/run.stet runs 10,000 units, 500 bulletins and 500 combinations, where a trial takes
  about a second and a page of plans or compliance about a tenth of one, and publishes while work
  comes in. Timed by hand, a page takes about as long in either order. It tries each of its units,
  so it can take several seconds where a trial of that fleet takes minutes, as when every bulletin
  has 400 parts. If those parts are in many combinations too, it can pass 30 seconds and get 504, so
  ask for a smaller `limit`.
- The other scripts in test/ run the longest lists of parts, pages of long plans, the largest
  revisions, and as many bulletins as fit. slow/long_trial.stet has a trial of over a minute, and is
  run by hand, with the `PROGRAM`, `PORT` and `URL` that `stet test --scripts` gives the others.
  NOTES.md says at what sizes requests are refused.
