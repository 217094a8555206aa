import server/scenarios
import ./samples { first_gear }
import ./scenes { add_unit, with_published }

test "units and compliance read a cursor and a limit alike" with scenarios {
  with_published([first_gear()], (chief, north) => {
    add_unit(chief, 9, "NORTH", ["GEAR-1"])
    for path in ["/units", "/bulletins/SB-1/compliance"] {
      // The last cursor is too large to be read as a number.
      for (from, listed) in [
        ("8", "[9]"),
        ("1000000000000", "[]"),
        ("99999999999999999999", "[7,9]"),
      ] {
        page = north.get("{path}?from={from}")
        serials = List.filled_by(page.int_at("items.size"), at => page.int_at("items.{at}.serial"))
        expect json.encode(serials) == listed and page.json_at("next") == "null"
        if path != "/units" { expect page.int_at("counts.outstanding") == 2 }
      }

      expect [0, 201, 200].map(limit => north.get("{path}?limit={limit}").status())
        == [400, 400, 200]
    }
  })
}
