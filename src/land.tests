import ./helpers { block, piece }
import ./inputs { Siting }

// Corners on so small a grid often repeat, line up and fall on other sides.
type Step = Int where 0 <= it <= 3
type Corners = List<(Step, Step)> where it.size <= 6

// This is exact. On this grid, two sides that meet do so at some multiple of 1 / n along each,
// where n is their cross product, and so at most 18.
fn meetings(a: (Int, Int), b: (Int, Int), c: (Int, Int), d: (Int, Int)) -> Int {
  var found = Set<(Int, Int)>()
  for n in 1..=18 {
    for k in 0..=n {
      (x, y) = (n * (a.0 - c.0) + k * (b.0 - a.0), n * (a.1 - c.1) + k * (b.1 - a.1))
      (east, north) = (d.0 - c.0, d.1 - c.1)
      if x * north == y * east and 0 <= x * east + y * north <= n * (east * east + north * north) {
        found.add((k / k.gcd(n), n / k.gcd(n)))
      }
    }
  }

  found.size
}

test "an outline is faulted just when exact arithmetic faults it, on any map" (
  given: Corners,
  siting: Siting,
) {
  written = given.map(((x, y)) => (Int(x), Int(y)))
  drawn = siting.piece(piece("a", written))
  expect drawn.has_three_corners() == (Set.of(written).size >= 3)
  if Set.of(written).size < 3 { return }

  var ring = copy written
  ring.dedup()
  if ring.first() == ring.last() { _ = ring.pop() }
  var is_simple = true
  for later in 0..ring.size {
    for earlier in 0..later {
      shared = Int(later - earlier == 1 or later - earlier == ring.size - 1)
      after = ring[(later + 1) % ring.size]
      if meetings(ring[earlier], ring[earlier + 1], ring[later], after) > shared {
        is_simple = false
      }
    }
  }

  expect drawn.meets_itself() == not is_simple
}

test "a bow tie, a pinch, a spike and a flat triangle all meet themselves" (siting: Siting) {
  corners = each<List<(Int, Int)>>(
    [(0, 40), (60, 80), (60, 40), (0, 90)],
    [(0, 0), (90, 0), (90, 50), (30, 0), (0, 50)],
    [(0, 0), (90, 0), (120, 0), (90, 0), (90, 50)],
    [(0, 0), (10, 10), (30, 30)],
  )
  expect siting.piece(piece("a", corners)).meets_itself()
}

test "a notched outline has the same land either way around, closed or not" (siting: Siting) {
  var corners: List<(Int, Int)> = [(0, 0), (5, 0), (9, 0), (9, 9), (5, 3), (0, 9)]
  if each(false, true) { corners.reverse() }
  if each(false, true) { corners.push(corners[0]) }
  notched = siting.piece(piece("a", corners))
  sides = notched.sides()
  expect sides.size == 6 and not notched.meets_itself()
  expect encloses(sides, siting.place(1.0, 3.0)) and encloses(sides, siting.place(8.0, 3.0))
  expect not encloses(sides, siting.place(5.0, 4.0))
    and not encloses(sides, siting.place(-1.0, 3.0))
  for side in sides {
    expect encloses(sides, side.from.mix(side.to, 0.5) + side.offset().perpendicular() * 0.01)
  }
}

test "a place is within reach of a corner only by its true distance" {
  sides = block("a", (0, 0), (10, 10)).sides()
  expect is_within(sides, vec2(13.0, 14.0), 5.1) and not is_within(sides, vec2(13.0, 14.0), 4.9)
}
