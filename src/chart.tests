import ./helpers { boat, study_of }
import ./record { Spell }
import ./scene { Mooring }

fn outline_of(levels: [F32], end: F64) -> Text {
  record = Record { spells: [Spell { start: 0.0, interval: 1.0, levels }] }
  outline(record, Scales { start: 0.0, end, largest_level: 1.0 }, 100.0)
}

test "a short record is drawn sample by sample, with crests upward" {
  expect outline_of([0.0, 1.0, -0.5], 2.0) == "M400.0 100.0L400.0 100.0L930.0 58.0L1460.0 121.0"
}

test "a long record is thinned, and keeps its peaks" {
  var levels = List.filled(100_000, F32(0))
  levels[31_337] = 1.0
  levels[31_338] = -1.0
  path = outline_of(levels, 100_000.0)
  expect path.count("L") < 2200
  expect path.contains(" 58.0L") and path.contains(" 142.0L")
}

test "each mooring gets a strip with its verdict, in the color of the boat" {
  boats = [
    boat("Ark", 8.0, [(0, 0, 900), (5, 9, 900)]),
    boat("Belle", 30.0, [(0, 0, 0), (20, 100, 0)]),
  ]
  var study = study_of(boats, 20.0)
  expect render(study, 0.0).is_empty() and height(study) == 0.0

  moorings = [Mooring { name: "Dock", x: 30.0, y: 9.0 }, Mooring { name: "Pool", x: 9e3, y: 0.0 }]
  study.findings = moorings.map(mooring => blame.investigate(mooring, study.wakes, 20.0))
  drawn = render(study, 0.0).map(part => part.text()).join("")
  expect drawn.contains(`fill="#7fe0ff">rocked most by Belle<`)
    and drawn.contains(">rocked by no boat<")
  expect drawn.count(`stroke="#7fe0ff"`) == 1 and not drawn.contains("#ffd166")
}
