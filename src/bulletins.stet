// The routes for published bulletins, which anyone with an account may read.
import error
import json { Json }
import time { Date }
import server/http { Request, SignedIn }
import server/verbs { Verbs }
import ./bulletin { Bulletin, Number }
import ./paging { Page, Wanted }
import ./state { database, State }

pub fn add_routes(edit router: http.Router<Text>) {
  router.read("GET /bulletins", list)
  router.read("GET /bulletins/:number", show)
}

pub data BulletinSummary {
  number: Text,
  title: Text,
  comply_by: Date?,
  published_at: Moment,
  replaced_by: Text?,
}

BulletinSummary is Json { writes_null = true }

fn list(_: SignedIn<Text>, request: Request, wanted: Wanted) -> Page<BulletinSummary> {
  database.read(request, state => page_of(state, wanted))
}

pub fn page_of(state: State, wanted: Wanted) -> Page<BulletinSummary> {
  page = state.publications_page(wanted)
  items = page.items.map(each => BulletinSummary {
    number: each.bulletin.number,
    title: each.bulletin.title,
    comply_by: each.bulletin.comply_by,
    published_at: each.published_at,
    replaced_by: state.replacement_of(each.bulletin.number),
  })

  Page { items, next: page.next }
}

pub data BulletinJson {
  bulletin: Bulletin,
  published_by: Text,
  published_at: Moment,
  replaced_by: Text?,
}

BulletinJson is Json { writes_null = true }

fn show(_: SignedIn<Text>, number: Number) -> BulletinJson { bulletin_of(database.state(), number) }

pub fn bulletin_of(state: State, number: Number) -> BulletinJson {
  found = error.found(state.publication(number))
  BulletinJson {
    bulletin: found.bulletin,
    published_by: found.published_by,
    published_at: found.published_at,
    replaced_by: state.replacement_of(number),
  }
}
