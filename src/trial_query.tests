// How `GET /trial` reads its query.
import server/scenarios { anonymous }
import ./samples { first_gear }
import ./scenes { add_draft, chief_of_small_fleet, with_server }

test "a trial with a misspelt name in its query is refused" with scenarios {
  with_server(() => {
    (chief, north) = (chief_of_small_fleet(), scenes.log_in("north"))
    id = add_draft(chief, first_gear())
    expect chief.get("/trial?draft={id}").text_at("verdict.kind") == "units_at_risk"
    for query in ["drafts={id}", "Draft={id}", id, "draft={id}&drafts={id}"] {
      reply = chief.get("/trial?{query}")
      expect reply.status() == 400 and reply.text_at("error") == "bad_request"
      expect north.get("/trial?{query}").status() == 403
      expect anonymous().get("/trial?{query}").status() == 401
    }

    today = chief.get("/trial")
    expect today.text_at("verdict.kind") == "passed" and today.json_at("drafts") == "[]"
  })
}

test "a trial reports on a draft each time that it's named, up to 50 times" with scenarios {
  scenes.with_published([], (chief, _) => {
    named = "draft={add_draft(chief, samples.second_gear())}&"
    report = chief.get("/trial?{named.repeat(2)}")
    expect report.json_at("verdict")
      == `{"kind":"flawed_draft","draft":"SB-2","flaw":{"kind":"number_taken"}}`
    expect report.int_at("drafts.size") == 2
    for at in 0..2 {
      expect report.json_at("drafts.{at}.effect.due_on") == "[7]"
      expect report.json_at("drafts.{at}.unknown_parts") == `["GEAR-2","GEAR-3"]`
      expect report.json_at("drafts.{at}.nothing_to_remove") == "[]"
    }

    expect chief.get("/trial?{named.repeat(50)}").status() == 200
    expect chief.get("/trial?{named.repeat(51)}").status() == 400
  })
}

// A query for a trial, whose names may be right, wrong or nearly right.
type QueryName = draft | encoded_draft | other(Text) | around_draft(Text, Text)
type QueryValue = the_id | nothing | no_equals_sign
type Query = List<(QueryName, QueryValue)> where it.size <= 4

fn QueryName.decoded(self) -> Text {
  match self {
    :draft | :encoded_draft => "draft"
    :other(name) => name
    :around_draft(before, after) => "{before}draft{after}"
  }
}

fn pair_text(name: QueryName, value: QueryValue, id: Str) -> Text {
  sent = if name is :encoded_draft { "%64raft" } else { name.decoded().percent_encode() }
  match value {
    :the_id => "{sent}={id}"
    :nothing => "{sent}="
    :no_equals_sign => sent
  }
}

test "a trial gives a verdict only if all of its query was understood" (query: Query)
    with scenarios {
  set_time_limit(2m)
  with_server(() => {
    chief = chief_of_small_fleet()
    id = add_draft(chief, first_gear())
    reply = chief.get("/trial?{query.map(((name, value)) => pair_text(name, value, id)).join("&")}")

    // There's nothing between two `&`s in a row, not even a name.
    pairs = query.filter(((name, value)) => not pair_text(name, value, id).is_empty())
    if pairs.any(((name, _)) => name.decoded() != "draft") {
      expect reply.status() == 400 and reply.text_at("error") == "bad_request"
    } else if pairs.any(((_, value)) => value is not :the_id) {
      expect reply.status() == 404
    } else {
      expect reply.int_at("drafts.size") == pairs.size
      expect (reply.text_at("verdict.kind") == "passed") == pairs.is_empty()
    }
  })
}
