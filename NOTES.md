# Notes

## Rules that must always hold
1. No bulletin is published if following the bulletins in order would leave any recorded gearbox
   with a forbidden combination of parts, or unable to meet a prerequisite. That's judged on the
   records as they stand when it takes effect, whatever was written during the trial.
2. Replacing a bulletin never silently drops a gearbox. The new one covers each serial that the old
   one did, or releases it with a reason that its operator is shown.
3. Work done under an earlier revision is credited only where the new one says so, and nothing is
   published that credits half a merge. Each credit that applies to any serial of a merged bulletin
   names that bulletin, or an earlier or later revision of it.
4. Nothing is published that puts two bulletins in force in the opposite order, if their latest
   revisions share a serial and both remove or fit the same part, unless the one that's now later
   directly requires the other.
5. Nothing is published that has serials and no parts, if it replaces a bulletin that removes or
   fits any.
6. Only a chief engineer publishes, what's published is the draft that they named, and it never
   changes afterward.
7. Changes to units never stop a publication that's safe, and no accepted change is lost.
8. A part is in a trial's `unknown_parts` just when the draft removes or fits it and the records
   don't know it.
9. In either order, a plan has every bulletin that its gearbox still needs, once, after its
   prerequisites and with the same fields, and its `ready` jobs can be recorded from the top. Work
   that's accepted, in its turn or ahead of it, never skips a prerequisite or creates a forbidden
   combination. The other `ready` jobs stay ready, and doing them leaves the same parts as the
   plan's own order would have.
10. If a bulletin has a deadline, it and all that it must wait for, directly or through others, have
    a `do_by` no later than that.
11. Compliance lists a unit just when its plan has that bulletin `ready` or `held`.
12. An operator sees and changes only its own gearboxes, learns nothing of another's even from a
    count, and never sees a draft.

## Other rules

### Bulletins and revisions
- Part numbers, bulletin numbers and operators' codes are up to 40 capitals, digits, `-`, `.` and
  `_`, and begin with a capital or a digit.
- A title or a reason can't be all white space, but may be all invisible characters, since a
  release's notice still names its bulletin.
- Each revision has a number of its own, and a number is never used twice.
- A bulletin removes whichever of its parts are there. Lacking one isn't an error.
- Bulletins go in the order of publication. A revision takes the place of the oldest one that it
  stands for, unless it has to wait for a prerequisite.
- A prerequisite means its latest revision. Work under an older one meets it only if that's credited,
  even on a unit that the revision releases.
- A revision inherits nothing: no serials, prerequisites, parts, credits or deadline.
- A revision may move a deadline either way. A cancellation ends its bulletin's deadline, so a draft
  that replaces the cancellation needs no `comply_by`, even if the two are published together.
- A credit can name any earlier revision, however far back, and no other bulletin. Without `serials`
  it's for any unit. It meets the whole bulletin.
- A bulletin counts as merged if the draft, or an earlier revision of the draft, replaces it together
  with another. Naming one twice isn't a merge.
- `partial_credit` also counts serials that the draft releases. So a merge that releases all of one
  half's serials needs `serials` on a credit for the other half alone.
- A bulletin is replaced only once. To split one, release some serials and publish another for them.
  To cancel one, replace it with a bulletin that has no serials and releases them all.
- A serial can't be both covered and released. A release is shown until a later revision covers the
  unit again, and doesn't come back if the unit is then released anew. If two of one bulletin's
  releases have the same serial, the first one's reason is shown. A release may name serials that no
  earlier revision covered, and isn't shown for those.

### Trials and publications
- Any unit at risk holds up a publication, whether or not the drafts cover it. So that two faults
  can't block each other's cure, several drafts can be published together.
- No step may create a forbidden combination, even if the next would cure it. One that a unit has
  already has to be gone by the end of its sequence.
- A verdict gives the first of these that applies: a flaw, a circle of prerequisites,
  `reverses_order`, and units at risk. Of several reversals, it names the earliest `bulletin` in the
  new order, and then the earliest `ahead_of` in it. Only bulletins that were in force before the
  drafts can be reversed.
- A draft's last three flaws are `drops_deadline`, `partial_credit` and `drops_parts`, in that order.
  `drops_deadline` names the first bulletin in `replaces` that has a deadline, and `drops_parts` the
  first that has parts. `partial_credit` names the earliest published that any credit leaves out.
- A chief engineer may publish their own draft. A draft is gone once it's published.
- Publications go one at a time. Each has 5 minutes, including its wait for any others.
- Work, and recording, correcting or removing a unit, wait for a publication that's under way, and
  so count as wholly before or wholly after it. Reads and other writes don't wait for the trial.
- If a combination is added or removed while a publication is being tried, it gets 409
  `records_changed`, whatever the verdict would have been, and can be sent again.

### Units and accounts
- Serials are whole numbers. A gearbox's parts have no quantities or positions.
- A unit's record, or a new forbidden combination, is accepted even if it leaves a unit at risk,
  since it states a fact. The unit's plan then shows the problem.
- If something really happened that can't be recorded as work, such as work under a revision that
  has since been replaced, an engineer corrects the unit's record.
- Units are listed by serial. A page ends early once its units have 50,000 parts and bulletins
  between them. Each unit's plan counts as every published bulletin, and the parts of the forbidden
  combinations that it has. A page of compliance never ends early.
- Compliance refuses an admin before it looks for the bulletin. It leaves out a unit that the
  bulletin doesn't cover, even one whose record has it done.
- An admin can't see units or drafts, but chooses each account's first password, and so could act as
  anyone they add. An account's role and operator never change, and nothing resets a lost password:
  disable the account and add another. An admin can't disable themselves.

### Sizes
- A request may be 1 MiB. A list of serials may have 1,000 ranges, a bulletin's other lists 200
  items, a trial or a publication 50 drafts, and a page's `limit` is 1 to 200.
- A request may use 256 MiB, or 1 GiB for plans, work and compliance. A trial holds every bulletin
  that was ever published. So nothing more can be published after about 4,000 that have 20 KB of
  instructions, and sooner if their lists are long too. A refusal that names over 10,000 units, each
  with a combination of 200 long part numbers, gets 413 in place of its verdict.
- Recording work may take 10 seconds of CPU, and then gets 422. That takes something like 500
  bulletins and 1,000 combinations that all share the same 200 parts.
- The reply to a write with an `idempotency-key` is kept in memory for a day, unless it's very large
  or memory is short. For work, that reply has the unit's whole plan.
