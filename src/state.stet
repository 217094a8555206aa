// The stored data, and the rules that every change to it follows.
import error
import server/saved_state { Tx }
import server/store
import ./access { Engineer }
import ./bulletin { Bulletin, Gearbox }
import ./clearance { Clearance }
import ./combination { Combination }
import ./flaws { all_keep_stored_rules }
import ./fleet { Fleet }
import ./names { Line }
import ./paging { Page, Wanted }
import ./plans { Planner }
import ./roles { Role }
import ./trial { Detail, is_safe, Judgement, keep_publishing_rules_from }

// A company that flies gearboxes.
pub data Operator { name: Line }

pub data Draft { version: Int, bulletin: Bulletin }

// `published_by` is the chief engineer's account.
pub data Publication { bulletin: Bulletin, published_by: Text, published_at: Moment }

data PublicationIndexes { number: store.Index<Text>, replaces: store.Index<Text> }

pub PublicationIndexes is store.Indexes<Int, Publication> {
  fn add_keys(edit self, _position: Int, publication: Publication) {
    @number.add_unique(publication.bulletin.number)
    for replaced in publication.bulletin.replaces { @replaces.add_unique(replaced) }
  }
}

pub type Publications = store.Table<Int, Publication, store.InMemory, PublicationIndexes>

pub type State {
  pub operators: store.Table<Text, Operator> = store.Table(),     // by code
  pub employers: store.Table<Text, Text> = store.Table(),         // an operator's code, by account
  pub drafts: store.Table<Text, Draft> = store.Table(),           // by id
  pub forbidden: store.Table<Text, Combination> = store.Table(),  // by id
  pub fleet: Fleet = Fleet(),

  // These are in the order of publication. It's private so that only `publish` adds to it.
  publications: Publications = store.Table(),

  // Nothing uses this, but an older release couldn't open data that was saved without it.
  edition: Int = 0,
}

pub State is store.Tables

pub const database = saved_state.Database<State>.new()

pub fn State.check_operator(self, code: Str) {
  error.check(@operators.has(code), "there's no such operator", code: "unknown_operator")
}

// Returns a draft, unless it has been rewritten since the caller read `version`.
pub fn State.draft_at(self, id: Str, version: Int) -> Draft {
  claim succeeds == (@drafts.row(id)?.version == version)
  claim if succeeds { @drafts.row(id) == result and result.version == version }

  draft = error.found(@drafts.get(id))
  if draft.version != version {
    fail error.conflict("the draft has changed", code: "stale_version")
  }

  draft
}

pub spec fn State.stored_combinations(self) -> [Combination] {
  @forbidden.entries().map(((_, each)) => each)
}

pub fn State.combinations(self) -> List<Combination> {
  claim every id: Text {
    if @forbidden.row(id) is some(combination) { result.has(combination) }
  }

  claim result == @stored_combinations()

  @forbidden.all().values()
}

pub fn State.publication(self, number: Str) -> Publication? {
  (try @publications.find(it => it.number, number)).1
}

pub fn State.replacement_of(self, number: Str) -> Text? {
  (try @publications.find(it => it.replaces, number)).1.bulletin.number
}

pub fn State.publications_page(self, wanted: Wanted) -> Page<Publication> {
  page = @publications.all().page(wanted.from, wanted.limit, (_, publication) => publication)
  Page { items: page.items, next: page.next }
}

pub fn State.published_count(self) -> Size { @publications.size() }

// Every published bulletin, oldest first, and then `drafts`.
pub fn State.published_and(self, drafts: [Bulletin]) -> List<Bulletin> {
  claim result == @published() + drafts
  claim result.size == @published_count() + drafts.size

  var bulletins = @publications.all().to_list().map(((_, each)) => each.bulletin)
  bulletins.extend(drafts)
  bulletins
}

pub fn State.planner(self) -> Planner {
  claim result.published == @published() and result.programme.forbidden == @stored_combinations()

  Planner(@published_and([]), @combinations())
}

pub spec fn State.published(self) -> [Bulletin] {
  @publications.entries().map(((_, each)) => each.bulletin)
}

// With these drafts published too, every recorded gearbox could follow its whole sequence.
pub spec fn State.is_safe_with(self, drafts: [Bulletin]) -> Bool {
  is_safe(@published() + drafts, @stored_combinations(), @fleet.table())
}

pub spec fn State.keeps_publishing_rules_with(self, drafts: [Bulletin]) -> Bool {
  keep_publishing_rules_from(@published() + drafts, @published().size)
}

pub fn State.try_drafts(
  self,
  engineer: Engineer,
  drafts: [Bulletin],
  detail: Detail = :verdict_only,
) -> Judgement {
  claim (result.verdict is :passed)
    == (@keeps_publishing_rules_with(drafts) and @is_safe_with(drafts))

  trial.judge(
    @published_and(drafts),
    @published_count(),
    @combinations(),
    @fleet.all(engineer),
    detail,
  )
}

// Fails unless a trial on `tried_on` holds for these records too.
pub fn State.check_same_records_as(self, tried_on: State) {
  claim succeeds == @has_same_records_as(tried_on)

  are_same = @publications.all().to_list() == tried_on.publications.all().to_list()
    and @forbidden.all().to_list() == tried_on.forbidden.all().to_list()
    and @fleet.has_same_units_as(tried_on.fleet)
  if not are_same {
    fail error.conflict(
      "the records changed during the trial, so try again",
      code: "records_changed",
    )
  }
}

pub fn State.publish(edit self, clearance: Clearance, tx: Tx) {
  claim succeeds == (old self).has_same_records_as(clearance.tried_on.value)
  claim if succeeds {
    every at, bulletin in clearance.bulletins {
      @publications.row((old self).published_count() + at)?.bulletin == bulletin
    }
  }

  // The drafts go after all that's published, as they did in the trial.
  claim if succeeds and (old self).is_valid() {
    @is_valid() and @published() == (old self).published() + clearance.bulletins
  }

  // Whatever changes have come between the trial and now, what's saved is safe.
  claim if succeeds and (old self).is_valid() { @is_safe_with([]) } by {
    clearance_carries_over(clearance, old self)
  }

  claim if succeeds and (old self).is_valid() and all_keep_stored_rules((old self).published()) {
    all_keep_stored_rules(@published())
  } by {
    // The clearance covers the drafts, and what was published before them kept the rules already.
    flaws.publishing_keeps_stored_rules((old self).published(), clearance.bulletins)
  }

  @check_same_records_as(clearance.tried_on.value)
  first = @published_count()
  for at, bulletin in clearance.bulletins {
    invariant @published_count() == first + at
    invariant if (old self).is_valid() {
      @is_valid() and @published() == (old self).published() + clearance.bulletins[..at]
    }

    publication = Publication { bulletin, published_by: tx.user_id, published_at: tx.now }
    @publications.insert(first + at, publication)
  }
}

proof fn clearance_carries_over(clearance: Clearance, state: State) {
  require state.has_same_records_as(clearance.tried_on.value)
  claim state.is_safe_with(clearance.bulletins)
    and state.keeps_publishing_rules_with(clearance.bulletins)

  tried = clearance.tried_on
  trial.equal_fleets_are_as_safe(
    tried.published() + clearance.bulletins,
    tried.stored_combinations(),
    tried.fleet.table(),
    state.fleet.table(),
  )
}

// No publication has a later position than the next one will get.
spec fn State.is_valid(self) -> Bool {
  every position: Int {
    @publications.row(position) is none or position < @published_count()
  }
}

pub proof fn new_state_is_valid() { claim State {}.is_valid() }

// They agree on all that a trial depends on, apart from its own drafts.
spec fn State.has_same_records_as(self, other: State) -> Bool {
  @publications.entries() == other.publications.entries()
    and @forbidden.entries() == other.forbidden.entries()
    and every serial: Int {
      @fleet.table().row(serial) == other.fleet.table().row(serial)
    }
}

// `now` is `was` after the work of one bulletin in force that was due on it, and has no forbidden
// combination that `was` didn't. This checks `work.carry_out`, so it swaps the parts for itself.
fn State.is_work(self, was: Gearbox, now: Gearbox) -> Bool {
  [number] = now.done.difference(was.done).keys() else return false
  bulletin = (@publication(number) else return false).bulletin
  @replacement_of(number) is none
    and bulletin.is_due_on(was)
    and now.serial == was.serial
    and now.done.has_all(was.done)
    and now.parts == was.parts.difference(Set.of(bulletin.removes)).union(Set.of(bulletin.fits))
    and @combinations().all(each => each.is_among(was.parts) or not each.is_among(now.parts))
}

pub State is saved_state.Stored {
  keeps_members = true

  fn rules(before: State, after: State, edit tx: Tx) {
    // A new table won't compile until it's listed here.
    State { operators, employers, drafts, forbidden, fleet, publications, edition: _ } = after
    is_chief = tx.role == Role.chief_engineer.rank

    only_added = operators.all_changes(before.operators, (_, was, _) => {
      was is none and tx.role == Role.admin.rank
    })

    tx.guard_rule("only an admin adds an operator, and it stays", only_added)

    admin_assigns = employers.all_changes(before.employers, (_, was, now) => {
      was is none and now is some(code) and operators.has(code) and tx.role == Role.admin.rank
    })

    tx.guard_rule("only an admin gives an account its operator, and it stays", admin_assigns)

    engineers_draft = drafts.all_changes(before.drafts, (_, _, _) => roles.is_engineer(tx.role))
    tx.guard_rule("only an engineer changes a draft", engineers_draft)

    new_version = drafts.all_changes(before.drafts, (_, was, now) => match (was, now) {
      (some(earlier), some(later)) => later.version > earlier.version
      else => true
    })

    kept_new_version = tx.keeps_rule("a rewritten draft has a new version", new_version)
    proved require kept_new_version

    chief_forbids = forbidden.all_changes(before.forbidden, (_, _, _) => is_chief)
    tx.guard_rule("only a chief engineer says what's forbidden", chief_forbids)

    chief_publishes = publications.all_changes(before.publications, (_, _, _) => is_chief)
    tx.guard_rule("only a chief engineer publishes", chief_publishes)

    var gone = List<Bulletin>()
    _ = drafts.all_changes(before.drafts, (_, was, now) => {
      if was is some(draft) and now is none { gone.push(draft.bulletin) }
      true
    })

    was_drafted = publications.all_new_values(
      before.publications,
      each => each.bulletin,
      bulletin => gone.has(bulletin),
    )
    tx.guard_rule("what's published is a draft as it stood, which is then gone", was_drafted)

    fleet.guard_rules(
      before.fleet,
      employers.get(tx.user_id),
      (was, now) => before.is_work(was, now),
      edit tx,
    )

    is_append_only = publications.all_old_rows(before.publications, _ => false)
    kept_append_only = tx.keeps_rule("a published bulletin never changes", is_append_only)
    proved require kept_append_only

    // A trial can't vouch for edits that come later in the same change.
    publishes = not publications.all_changes(before.publications, (_, _, _) => false)
    publishes_alone = not publishes
      or (fleet.is_unchanged_from(before.fleet)
        and forbidden.all_changes(before.forbidden, (_, _, _) => false))
    kept_publishes_alone = tx.keeps_rule(
      "a change that publishes leaves the units and combinations alone",
      publishes_alone,
    )
    proved require kept_publishes_alone

    if not tx.skips_proof {
      proved require if before.is_valid() { after.is_valid() }

      // Nothing is published that wouldn't pass a trial, whichever function adds it.
      proved require if before.is_valid() and publishes {
        after.is_safe_with([])
          and keep_publishing_rules_from(after.published(), before.published().size)
      }
    }
  }
}
