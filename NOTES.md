# Notes

## Open questions about the spec
- **Does a unit that the draft doesn't cover hold it up?** The spec says "any recorded unit", so it
  does. A bulletin is published only if every recorded unit can then follow its whole sequence. So
  that two faults can't block each other's cure, several drafts can be published together.
- **Does an unmet prerequisite refuse a bulletin, or only warn?** The spec has the trial find it,
  and names only a forbidden combination as a reason to refuse. Here both refuse.
- **Is a forbidden combination allowed between two bulletins?** A gearbox may fly between them, so
  no bulletin may create one, even if the next would cure it. One that a unit has already has to be
  gone by the end of its sequence.
- **What if a unit lacks a part that a bulletin removes?** It isn't an error. The bulletin removes
  whichever of its parts are there, so one revision can serve units with and without earlier work.
- **Are serials whole numbers?** They're taken to be, for one type of gearbox, so that a range has
  one meaning.

## Rules that must always hold
1. No bulletin is published if following the bulletins in order would leave any recorded gearbox
   with a forbidden combination of parts, or unable to meet a prerequisite.
2. Replacing a bulletin never silently drops a gearbox. The new one covers each serial that the old
   one did, or releases it with a reason that its operator is shown.
3. Work done under an earlier revision is credited only where the new one says so.
4. An operator is shown every bulletin that its gearbox still needs, each after its prerequisites,
   and is never told to do one that would create a forbidden combination.
5. Only a chief engineer publishes, what's published is the draft that they named, and it never
   changes afterward.
6. An operator sees and changes only its own gearboxes, and never sees a draft.
