# Reviews

## 2027-01-08, of 4e317cc
**No bug found.** All of this was tried on the built server:
- 200 random histories, each with a kill and a restart, against a model written for this review. It
  agreed on 10,809 verdicts and 288,000 plans in the two orders, and on work and compliance.
- Odd queries, cursors, dates, serials, names and JSON, and each role on each read route.
- Repeats under an idempotency key, also after a restart. Callers racing to do the same work,
  correct one unit, publish one number or two drafts that clash, and disable each other.
- During a 17-second trial: rewriting the draft, forbidding a combination, disabling the chief or an
  operator whose work was waiting, and killing the server. Nothing was saved that shouldn't be.
- Data files cut short or missing (it refuses to start, or loses nothing), data reached through a
  link, and a second server on the same data (it refuses).
- 30,000 units with 450 parts and 450 bulletins done, publishing while 48 callers record work, a
  chain of 3,000 revisions, 2,000 bulletins with up to 200 prerequisites, and a unit of 130,000 parts.

### For the owner to decide
Each of these follows README.md or NOTES.md, but could hurt a user. The worst is first. Bulletins
cover serials 1 to 100.

1. **Working down the list by deadline can leave the wrong parts in a gearbox.** Unit 7 has GEAR-1
   and SHAFT-1. SB-1 replaces GEAR-1 with GEAR-2. SB-2, which has a deadline, replaces either with
   GEAR-3. By deadline, `ready` is SB-2 (with `waits_for` SB-1) and then SB-1. A mechanic who does
   both from the top fits GEAR-2 last. The 409 comes only when the work is recorded, and recording it
   the other way round gets 200 twice and a record without GEAR-2. Later trials trust that record:
   with GEAR-2 and SHAFT-2 forbidden, a bulletin that fits SHAFT-2 was published and shown as
   `ready`. Should every wait count in the order, as NOTES.md's second open question asks?
2. **A credit for half of a merged bulletin lets a unit off all of it.** Unit 7 has had SB-1 (a gear)
   but not the overdue SB-2 (a seal). SB-3 replaces both, does both jobs and credits `["SB-1"]`. It's
   published, the unit keeps its old seal with nothing `ready`, and compliance has none outstanding
   or overdue. The only hint is the serial under the trial's `credited`. Should that be a flaw?
3. **A mistyped combination protects nothing, with no warning.** Unit 7 has SHAFT-1, and the chief
   forbids GEAR-2 with `SHAFT1`. A draft that fits GEAR-2 passes with no `unknown_parts`, and is
   published. Should a new combination's unknown parts be listed too?
4. **A revision can put an old part back.** Unit 7 has had SB-1 (GEAR-1 to GEAR-2) and SB-2 (GEAR-2
   to GEAR-3). SB-1A replaces SB-1 with no credit, and fits GEAR-2 and a shim. It's `ready`, and
   leaves the unit with GEAR-2 and GEAR-3. Only a forbidden combination of the two would stop that.
5. **One unit at risk blocks an urgent bulletin that doesn't cover it.** With unit 900 holding a
   forbidden part, a bulletin due tomorrow gets 409 `refused`. The chief has to publish a cure with
   it, or else remove the unit or the combination. Should only new risks refuse a publication?
6. **An operator can't record work once its bulletin is revised.** SB-1A replaces and credits SB-1.
   Recording SB-1 then gets 409 `not_due`, so the record is wrong until an engineer corrects it.
7. **An admin can publish,** by adding a chief engineer and signing in with the password they chose.
8. **Publishing ends for good at the memory limit.** After 4,200 bulletins with 20 KB of
   instructions, the next 50 got 500 `unsure`. Plans and work still worked.
9. **A full page can fail on extreme data,** which a smaller `limit` is meant for. Neither case looks
   like a real fleet's.
   - With 500 bulletins that each renew the same 200 parts, and 100 combinations of those parts, 200
     units took 22 s to list, and their compliance got 504 after 30 s. README.md said "several
     seconds".
   - With 500 bulletins whose titles are 499 control characters, `GET /units?limit=200` got 500
     `over_cpu`. Titles of 500 bytes of letters or quotes were fine.
