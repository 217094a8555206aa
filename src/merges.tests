import server/scenarios
import ./bulletin { Bulletin, Credit, Release }
import ./samples { first_gear, new_seal, revision, serials }
import ./scenes { expect_refusal, publish, ready, record_work, try_out, with_published }

fn crediting(draft: Bulletin, credit: Credit) -> Bulletin {
  Bulletin { ..draft, credits: [credit] }
}

fn leaves_out_the_seal(draft: Str) -> Text {
  `{"kind":"flawed_draft","draft":"`
    + draft
    + `","flaw":{"kind":"partial_credit","bulletin":"SB-3"}}`
}

test "half of a merge can't be credited as all of it, even by a later revision" with scenarios {
  with_published([first_gear(), new_seal()], (chief, north) => {
    expect record_work(north, 7, "SB-1").status() == 200
    (merged, half) = (revision("SB-4", [first_gear(), new_seal()]), Credit { work: ["SB-1"] })
    expect_refusal(chief, [crediting(merged, half)], leaves_out_the_seal("SB-4"))
    expect publish(chief, [crediting(merged, Credit { work: ["SB-1", "SB-3"] })]).status() == 201
    expect ready(north, 7) == "SB-4"

    revised = revision("SB-4A", [merged])
    expect_refusal(chief, [crediting(revised, half)], leaves_out_the_seal("SB-4A"))
    expect try_out(chief, [crediting(revised, Credit { work: ["SB-4"] })]).text_at("verdict.kind")
      == "passed"
  })
}

test "a credit needn't name a merged bulletin whose serials it leaves alone" with scenarios {
  later_seal = Bulletin { ..new_seal(), serials: serials(51, 100) }
  with_published([first_gear(), later_seal], (chief, north) => {
    expect record_work(north, 7, "SB-1").status() == 200
    merged = revision("SB-4", [first_gear(), later_seal])
    clear = crediting(merged, Credit { work: ["SB-1"], serials: serials(1, 50) })
    expect try_out(chief, [clear]).text_at("verdict.kind") == "passed"

    overlapping = crediting(merged, Credit { work: ["SB-1"], serials: serials(1, 51) })
    expect_refusal(chief, [overlapping], leaves_out_the_seal("SB-4"))
  })
}

test "a credit without serials applies even to a half that the merge releases" with scenarios {
  later_seal = Bulletin { ..new_seal(), serials: serials(101, 200) }
  with_published([first_gear(), later_seal], (chief, _) => {
    merged = Bulletin {
      ..revision("SB-4", [first_gear()]),
      replaces: ["SB-1", "SB-3"],
      releases: [Release { serials: serials(101, 200), reason: "Not needed" }],
    }

    everywhere = crediting(merged, Credit { work: ["SB-1"] })
    expect_refusal(chief, [everywhere], leaves_out_the_seal("SB-4"))

    clear = crediting(merged, Credit { work: ["SB-1"], serials: serials(1, 100) })
    expect try_out(chief, [clear]).text_at("verdict.kind") == "passed"
  })
}
