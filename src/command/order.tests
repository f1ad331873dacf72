// The order of the boats changes nothing, and nor does the future. shelter.tests reorders the land.
import server/scenarios
import ../helpers { boat }
import ../main { outcome, scene_of, with_tool }

test "reordering the boats changes no byte, even if hulls overlap and heights tie" with scenarios {
  boats = [
    boat("Wren", 24.0, [(0, 0, 10), (12, 50, 10)]),
    boat("Ark", 24.0, [(0, 0, -10), (12, 50, -10)]),
    boat("Tug", 24.0, [(8, 45, 30), (11, 45, 2)]),
  ]
  order = each([0, 2, 1], [1, 0, 2], [1, 2, 0], [2, 0, 1], [2, 1, 0])
  out = each("out.ppm", "out.svg")
  with_tool(() => {
    first = outcome(scene_of(boats, [("Dock", 20, 0)]), out: out)
    expect first.report.contains("rocked most by Ark, tied with Wren")
    expect outcome(scene_of(order.map(index => boats[index]), [("Dock", 20, 0)]), out: out) == first
  })
}

test "what a boat will do later changes no byte, and nor does one that hasn't set out"
    with scenarios {
  so_far = [(0.0, 0.0, 10.0), (6.0, 25.0, 10.0), (12.0, 48.0, 20.0)]
  longer = boat("Ark", 24.0, so_far + [each((13.0, 20.0, 0.0), (40.0, -900.0, 500.0))])
  latecomer = boat("Able", 24.0, [(13, 20, 1), (20, 60, 1)])
  at = each("--at 9", "--at 12")
  with_tool(() => {
    expected = outcome(scene_of([boat("Ark", 24.0, so_far)], [("Dock", 20, 0)]), at, out: "out.svg")
    expect expected.report.contains("rocked most by Ark")
    expect outcome(scene_of([longer, latecomer], [("Dock", 20, 0)]), at, out: "out.svg") == expected
  })
}
