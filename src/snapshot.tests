import ./helpers { boat }
import ./wake { shed }

fn tug() -> Boat {
  boat("Tug", 20.0, [(10, 0, 0), (20, 40, 0), (30, 70, 25), (40, 70, 65)])
}

fn boats_at(boats: [Boat], now: F64) -> List<Boat> {
  Snapshot.of(Scene { sun: Sun { azimuth: 0.0 }, boats, view: none }, now).boats
}

fn waypoints_known(now: F64) -> Int { boats_at([tug()], now).first()?.course.size else 0 }

test waypoints_known {
  9.9  => 0
  10.0 => 2
  20.0 => 2
  20.1 => 3
  40.0 => 4
  99.0 => 4
}

test "cutting a course short loses none of the wake so far" (tenths: u16) {
  now = 10.0 + F64(tenths % 400) / 10.0
  expect shed(boats_at([tug()], now)[0], now) == shed(tug(), now)
}

test "boats are put in order of name" {
  boats = ["Wren", "Ark", "Tug"].map(name => Boat { ..tug(), name })
  expect boats_at(boats, 15.0).map(each_boat => each_boat.name) == ["Ark", "Tug", "Wren"]
}
