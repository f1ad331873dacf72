type Mark = Int where 0 <= it <= 12

test "what's left after any cuts is in order, and is just what none of them covered" (
  ends: List<(Mark, Mark)>,
) {
  gaps = ends.map(((a, b)) => Stretch.between(F64(a), F64(b)).widened(0.25))
  var left: List<Stretch> = [Stretch { start: 1.75, end: 10.25 }]
  for gap in gaps { cut(edit left, gap) }

  expect left.flat_map(part => [part.start, part.end]).is_sorted()
  expect not left.any(part => part.is_empty())
  for halves in 0..=24 {
    at = F64(halves) / 2.0
    expect left.count(part => part.start < at < part.end)
      == Int(2.0 <= at <= 10.0 and not gaps.any(gap => gap.start < at < gap.end))
  }
}
