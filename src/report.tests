import ./record { Extremes, Record }
import ./scene { Mooring }

fn finding(name: Str, heights: [(Str, Size)]) -> Finding {
  extremes = Extremes { crest_time: 12.34 }
  impacts = heights.map(((boat, height_mm)) => {
    Impact { boat, record: Record { spells: [] }, extremes, height_mm }
  })

  Finding { mooring: Mooring { name, x: 0.0, y: 0.0 }, impacts }
}

test "the report names the worst boat, any ties, or no boat" {
  findings = [
    finding("Dock", [("Belle", 1205), ("Dart", 7)]),
    finding("Quay", [("Ark", 50), ("Belle", 50), ("Dart", 49)]),
    finding("Pool", []),
  ]
  expect text(findings, 60.0) == """
    Wave heights from crest to trough, up to 60 s

    Dock: rocked most by Belle
      1.205 m  Belle, highest at 12.3 s
      0.007 m  Dart, highest at 12.3 s

    Quay: rocked most by Ark, tied with Belle
      0.050 m  Ark, highest at 12.3 s
      0.050 m  Belle, highest at 12.3 s
      0.049 m  Dart, highest at 12.3 s

    Pool: rocked by no boat

    """
}
