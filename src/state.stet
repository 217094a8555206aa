// The stored data, and the rules that every change to it follows.
import error
import server/saved_state { Tx }
import server/store
import ./access { Engineer }
import ./bulletin { Bulletin }
import ./clearance { Clearance }
import ./combination { Combination }
import ./fleet { Fleet }
import ./names { Line }
import ./paging { Page, Wanted }
import ./plans { Planner }
import ./roles { Role }
import ./trial { Verdict }

// A company that flies gearboxes.
pub data Operator { name: Line }

pub data Draft { version: Int, bulletin: Bulletin }

// `published_by` is the chief engineer's account.
pub data Publication { bulletin: Bulletin, published_by: Text, published_at: Moment }

data PublicationIndexes { number: store.Index<Text>, replaces: store.Index<Text> }

PublicationIndexes is store.Indexes<Int, Publication> {
  fn add_keys(edit self, _position: Int, publication: Publication) {
    @number.add_unique(publication.bulletin.number)
    for replaced in publication.bulletin.replaces { @replaces.add_unique(replaced) }
  }
}

pub type State {
  pub operators: store.Table<Text, Operator> = store.Table(),     // by code
  pub employers: store.Table<Text, Text> = store.Table(),         // an operator's code, by account
  pub drafts: store.Table<Text, Draft> = store.Table(),           // by id
  pub forbidden: store.Table<Text, Combination> = store.Table(),  // by id
  pub fleet: Fleet = Fleet(),

  // These are in the order of publication. It's private so that only `publish` adds to it.
  publications: store.Table<Int, Publication, store.InMemory, PublicationIndexes> = store.Table(),

  // This goes up with every change to the units, the combinations or the publications.
  pub readonly edition: Int = 0,
}

pub State is store.Tables

pub const database = saved_state.Database<State>.new()

pub fn State.check_operator(self, code: Str) {
  error.check(@operators.has(code), "there's no such operator", code: "unknown_operator")
}

// Returns a draft, unless it has been rewritten since the caller read `version`.
pub fn State.draft_at(self, id: Str, version: Int) -> Draft {
  claim if succeeds { @drafts.row(id) == result and result.version == version }

  draft = error.found(@drafts.get(id))
  if draft.version != version {
    fail error.conflict("the draft has changed", code: "stale_version")
  }

  draft
}

pub fn State.combinations(self) -> List<Combination> {
  claim every id: Text {
    if @forbidden.row(id) is some(combination) { result.has(combination) }
  }

  @forbidden.all().values()
}

pub fn State.publication(self, number: Str) -> Publication? {
  (try @publications.find(it => it.number, number)).1
}

pub fn State.replacement_of(self, number: Str) -> Text? {
  (try @publications.find(it => it.replaces, number)).1.bulletin.number
}

pub fn State.publications_page(self, wanted: Wanted) -> Page<Publication> {
  page = @publications.all().page(wanted.from, wanted.limit, (_, publication) => publication)
  Page { items: page.items, next: page.next }
}

pub fn State.published_count(self) -> Size { @publications.size() }

// Every published bulletin, oldest first, and then `drafts`.
pub fn State.published_and(self, drafts: [Bulletin]) -> List<Bulletin> {
  claim result == @publications.entries().map(((_, each)) => each.bulletin) + drafts
  claim result.size == @published_count() + drafts.size

  var bulletins = @publications.all().to_list().map(((_, each)) => each.bulletin)
  bulletins.extend(drafts)
  bulletins
}

pub fn State.planner(self) -> Planner { Planner(@published_and([]), @combinations()) }

pub fn State.try_drafts(self, engineer: Engineer, drafts: [Bulletin]) -> Verdict {
  trial.judge(@published_and(drafts), @published_count(), @combinations(), @fleet.all(engineer))
}

pub fn State.publish(edit self, clearance: Clearance, tx: Tx) {
  claim succeeds == (clearance.edition == old @edition)
  claim if succeeds {
    every at, bulletin in clearance.bulletins {
      @publications.row((old self).published_count() + at)?.bulletin == bulletin
    }
  }

  if clearance.edition != @edition {
    fail error.conflict(
      "the records changed during the trial, so try again",
      code: "records_changed",
    )
  }

  first = @published_count()
  for at, bulletin in clearance.bulletins {
    publication = Publication { bulletin, published_by: tx.user_id, published_at: tx.now }
    @publications.insert(first + at, publication)
  }

  @edition += 1  // at once, so that this change can't use a second clearance
}

// The edition never goes back, and while it stays the same, so does all that a trial depends on.
pub spec fn State.can_become(self, later: State) -> Bool {
  @edition < later.edition or (@edition == later.edition and @has_same_records_as(later))
}

spec fn State.has_same_records_as(self, other: State) -> Bool {
  @publications.entries() == other.publications.entries()
    and @forbidden.entries() == other.forbidden.entries()
    and every serial: Int {
      @fleet.table().row(serial) == other.fleet.table().row(serial)
    }
}

// `State.rules` proves that of one change, so it's true of any number of them.
pub proof fn editions_last(first: State, second: State, third: State) {
  require first.can_become(second), second.can_become(third)
  claim first.can_become(third)
}

// Whether a change has left alone all that a trial depends on, apart from its own drafts.
fn State.is_same_edition_as(self, before: State) -> Bool {
  @fleet.is_unchanged_from(before.fleet)
    and @forbidden.all_changes(before.forbidden, (_, _, _) => false)
    and @publications.all_changes(before.publications, (_, _, _) => false)
}

pub State is saved_state.Stored {
  keeps_members = true

  fn add_to_change(before: State, edit after: State, edit _tx: Tx) {
    if not after.is_same_edition_as(before) { after.edition += 1 }
  }

  fn rules(before: State, after: State, edit tx: Tx) {
    // A new table won't compile until it's listed here.
    State { operators, employers, drafts, forbidden, fleet, publications, edition: _ } = after
    is_chief = tx.role == Role.chief_engineer.rank

    only_added = operators.all_changes(before.operators, (_, was, _) => {
      was is none and tx.role == Role.admin.rank
    })

    tx.guard_rule("only an admin adds an operator, and it stays", only_added)

    admin_assigns = employers.all_changes(before.employers, (_, was, now) => {
      was is none and now is some(code) and operators.has(code) and tx.role == Role.admin.rank
    })

    tx.guard_rule("only an admin gives an account its operator, and it stays", admin_assigns)

    engineers_draft = drafts.all_changes(before.drafts, (_, _, _) => roles.is_engineer(tx.role))
    tx.guard_rule("only an engineer changes a draft", engineers_draft)

    new_version = drafts.all_changes(before.drafts, (_, was, now) => match (was, now) {
      (some(earlier), some(later)) => later.version > earlier.version
      else => true
    })

    kept_new_version = tx.keeps_rule("a rewritten draft has a new version", new_version)
    proved require kept_new_version

    chief_forbids = forbidden.all_changes(before.forbidden, (_, _, _) => is_chief)
    tx.guard_rule("only a chief engineer says what's forbidden", chief_forbids)

    chief_publishes = publications.all_changes(before.publications, (_, _, _) => is_chief)
    tx.guard_rule("only a chief engineer publishes", chief_publishes)

    fleet.guard_rules(before.fleet, employers.get(tx.user_id), edit tx)

    is_append_only = publications.all_old_rows(before.publications, _ => false)
    kept_append_only = tx.keeps_rule("a published bulletin never changes", is_append_only)
    proved require kept_append_only

    // The edition goes up only when a change ends, so a clearance can't see that change's own
    // edits.
    publishes_alone = publications.all_changes(before.publications, (_, _, _) => false)
      or (fleet.is_unchanged_from(before.fleet)
        and forbidden.all_changes(before.forbidden, (_, _, _) => false))
    kept_publishes_alone = tx.keeps_rule(
      "a change that publishes leaves the units and combinations alone",
      publishes_alone,
    )
    proved require kept_publishes_alone

    if not tx.skips_proof {
      proved require before.can_become(after)
    }
  }
}
