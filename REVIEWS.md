# Reviews

## 2027-01-08, of 4e317cc
**No bug found.** All of this was tried on the built server:
- 200 random histories, each with a kill and a restart, against a model written for this review. It
  agreed on 10,809 verdicts and 288,000 plans in the two orders, and on work and compliance.
- Odd queries, cursors, dates, serials, names and JSON, and each role on each read route.
- Repeats under an idempotency key, also after a restart. Callers racing to do the same work,
  correct one unit, publish one number or two drafts that clash, and disable each other.
- During a 17-second trial: rewriting the draft, forbidding a combination, disabling the chief or an
  operator whose work was waiting, and killing the server. Nothing was saved that shouldn't be.
- Data files cut short or missing (it refuses to start, or loses nothing), data reached through a
  link, and a second server on the same data (it refuses).
- 30,000 units with 450 parts and 450 bulletins done, publishing while 48 callers record work, a
  chain of 3,000 revisions, 2,000 bulletins with up to 200 prerequisites, and a unit of 130,000 parts.

### For the owner to decide
Each of these follows README.md or NOTES.md, but could hurt a user. The worst is first. Bulletins
cover serials 1 to 100.

1. **Working down the list by deadline can leave the wrong parts in a gearbox.** Unit 7 has GEAR-1
   and SHAFT-1. SB-1 replaces GEAR-1 with GEAR-2. SB-2, which has a deadline, replaces either with
   GEAR-3. By deadline, `ready` is SB-2 (with `waits_for` SB-1) and then SB-1. A mechanic who does
   both from the top fits GEAR-2 last. The 409 comes only when the work is recorded, and recording it
   the other way round gets 200 twice and a record without GEAR-2. Later trials trust that record:
   with GEAR-2 and SHAFT-2 forbidden, a bulletin that fits SHAFT-2 was published and shown as
   `ready`. Should every wait count in the order, as NOTES.md's second open question asks?
2. **A credit for half of a merged bulletin lets a unit off all of it.** Unit 7 has had SB-1 (a gear)
   but not the overdue SB-2 (a seal). SB-3 replaces both, does both jobs and credits `["SB-1"]`. It's
   published, the unit keeps its old seal with nothing `ready`, and compliance has none outstanding
   or overdue. The only hint is the serial under the trial's `credited`. Should that be a flaw?
3. **A mistyped combination protects nothing, with no warning.** Unit 7 has SHAFT-1, and the chief
   forbids GEAR-2 with `SHAFT1`. A draft that fits GEAR-2 passes with no `unknown_parts`, and is
   published. Should a new combination's unknown parts be listed too?
4. **A revision can put an old part back.** Unit 7 has had SB-1 (GEAR-1 to GEAR-2) and SB-2 (GEAR-2
   to GEAR-3). SB-1A replaces SB-1 with no credit, and fits GEAR-2 and a shim. It's `ready`, and
   leaves the unit with GEAR-2 and GEAR-3. Only a forbidden combination of the two would stop that.
5. **One unit at risk blocks an urgent bulletin that doesn't cover it.** With unit 900 holding a
   forbidden part, a bulletin due tomorrow gets 409 `refused`. The chief has to publish a cure with
   it, or else remove the unit or the combination. Should only new risks refuse a publication?
6. **An operator can't record work once its bulletin is revised.** SB-1A replaces and credits SB-1.
   Recording SB-1 then gets 409 `not_due`, so the record is wrong until an engineer corrects it.
7. **An admin can publish,** by adding a chief engineer and signing in with the password they chose.
8. **Publishing ends for good at the memory limit.** After 4,200 bulletins with 20 KB of
   instructions, the next 50 got 500 `unsure`. Plans and work still worked.
9. **A full page can fail on extreme data,** which a smaller `limit` is meant for. Neither case looks
   like a real fleet's.
   - With 500 bulletins that each renew the same 200 parts, and 100 combinations of those parts, 200
     units took 22 s to list, and their compliance got 504 after 30 s. README.md said "several
     seconds".
   - With 500 bulletins whose titles are 499 control characters, `GET /units?limit=200` got 500
     `over_cpu`. Titles of 500 bytes of letters or quotes were fine.

## 2027-01-08, of 90e1a99
**No bug found.** This review looked where the one above didn't, again on the built server:
- Merging, splitting and cancelling bulletins, and revisions that move in the order, each followed
  through to the parts that a unit ends with.
- Accounts: odd names and passwords, changing a password, logging out, wrong guesses, and restarting
  with the `ADMIN_` settings naming a disabled admin or an engineer.
- Form bodies, misspelt or missing fields, and names repeated in a list. One idempotency key from two
  operators, for two units, and after a transfer. The server's time zone set to another day.
- Upgrading from the first release (baa194c) after a kill, which kept the records, sessions and keys.
  Going back to it, which it refuses, and so loses no deadline.
- No room to save a publication. It gets 507, saves nothing, and goes through when there's room.
- During a publication: 600 callers waiting to record work, floods of work, pages and trials, callers
  that hang up or stall, and SIGTERM. A trial past its 5 minutes gets 503 and publishes nothing, and
  the work that waited for it is saved.
- 50 very large drafts published together, bulletins with 300 ranges of serials on 10,000 units, work
  among 3,000 bulletins, and a refusal that names 30,000 units.

### For the owner to decide
These are besides the nine above. The worst is first. Bulletins cover serials 1 to 100 unless it says
otherwise.

1. **A revision can reverse two jobs, so that the plan's own order leaves the wrong parts fitted.**
   Unit 7 has GEAR-1. SB-1 replaces it with GEAR-2, and SB-2 replaces GEAR-2 with GEAR-3, without
   requiring SB-1. SB-3 fits a shim. Then SB-1A revises SB-1 only to require SB-3. It passes, and
   `ready` becomes SB-2, SB-3, SB-1A. Working down that fits the old gear last, and the record has both
   GEAR-2 and GEAR-3. A merge does the same: if one bulletin replaces an early seal change and the
   change to GEAR-3, it goes ahead of the change to GEAR-2. Recording the GEAR-2 work first then gets
   409 `out_of_order`. Should a trial say when a draft reverses two bulletins that share a part?
2. **Splitting a bulletin, as NOTES.md says to, can lose its deadline and does lose its credit.** SB-1
   is overdue. SB-1A keeps 1 to 80 and releases the rest, and SB-9, with the same parts and no
   `comply_by`, covers those. Both are published, and unit 90 is no longer overdue. Unit 91, which has
   had SB-1, is told to do the job again, and crediting it gets `credits_unrelated_work`. If SB-2
   requires SB-1, the split is refused, since SB-9 doesn't meet that for unit 90. Should two bulletins
   be able to replace one between them?
3. **A revision that leaves out its parts drops the work, with no warning.** SB-1A corrects SB-1's
   title, and gives only `number`, `title`, `serials` and `replaces`. It passes. Once it's recorded,
   unit 7 has nothing `ready`, and its record still has GEAR-1. Forgetting a deadline is a flaw. Should
   forgetting every part be one?
4. **A bulletin passes on a unit that has none of the parts that it removes.** Unit 7 has GEAR-1B and
   unit 8 has GEAR-1. A draft that replaces GEAR-1 with GEAR-2 is due on both, and GEAR-1 isn't in
   `unknown_parts`. Unit 7's record ends with two gears. A trial that listed such units would also
   show the cases in 1.
5. **An engineer can undo a refusal, and the old record is gone.** A draft is refused because of unit
   7. An engineer corrects the unit to `"parts": []`, and the same draft is published, though only a
   chief may remove a unit from trials. The log says who wrote to unit 7 and when, but not what
   changed, nor which bulletin a piece of work was for. Should units keep a history?
6. **A repeat doesn't always get the first reply,** though NOTES.md says that it's kept for a day. With
   500 bulletins and `STET_MEMORY=512M`, half of memory was used after about 2,750 pieces of work with
   keys, and repeats of later ones got 409 `already_done`. So did a repeat whose reply was 1.5 MB, with
   memory to spare. That's the server library's way, and nothing is done twice, but a client has to
   take that 409 as success.
7. **On extreme data, one operator's reads can stall a publication,** and changes to units wait with
   it. With 500 bulletins that each renew the same 200 parts, and 30 combinations of those, a
   36-second publication took 197 s while 40 callers read pages. On 25,000 units with 800 ordinary
   bulletins, such readers only took it from 10 s to between 13 and 24 s.
