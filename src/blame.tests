import ./helpers { boat }
import ./wake { shed }

// The mooring is at the origin, and a boat passes it at this distance to the north.
fn passing(name: Str, length: F64, north: F64) -> Wake {
  shed(boat(name, length, [(0, -75, north), (30, 75, north)]), 40.0)
}

fn ranking(wakes: [Wake]) -> Text {
  finding = investigate(Mooring { name: "Dock", x: 0.0, y: 0.0 }, wakes, Shore {}, 40.0)
  expect finding.worst()?.boat == finding.impacts.first()?.boat
  finding.impacts.map(impact => impact.boat).join(" ")
}

test "a large boat is blamed before a small one, unless it's far enough away" {
  expect ranking([passing("skiff", 8.0, 10), passing("barge", 30.0, 20)]) == "barge skiff"
  expect ranking([passing("barge", 30.0, 70), passing("skiff", 8.0, 10)]) == "skiff barge"
}

test "nobody is blamed for calm water" {
  expect ranking([]) == ""
  expect ranking([passing("barge", 30.0, 4000)]) == ""
}

test "the first of two boats that tie is blamed" {
  expect ranking([passing("a", 30.0, 20), passing("b", 30.0, -20)]) == "a b"
}

test "a boat is blamed for 5 mm, but not for 4" {
  height_mm = each(4, 5)
  impact = Impact { boat: "a", record: Record { spells: [] }, extremes: Extremes {}, height_mm }
  finding = Finding.of(Mooring { name: "Dock", x: 0.0, y: 0.0 }, [impact])
  expect (finding.worst() is not none) == (height_mm == 5)
}
