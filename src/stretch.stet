// Part of a straight line, by the meters along it.
pub data Stretch { start: F64, end: F64 }

pub fn Stretch.between(a: F64, b: F64) -> Stretch { Stretch { start: min(a, b), end: max(a, b) } }
pub fn Stretch.is_empty(self) -> Bool { not (@start < @end) }

pub fn Stretch.widened(self, meters: F64) -> Stretch {
  Stretch { start: @start - meters, end: @end + meters }
}

// Takes a gap out of stretches that are in order and apart, and leaves them so.
pub fn cut(edit stretches: List<Stretch>, gap: Stretch) {
  for index in reverse 0..stretches.size {
    whole = stretches[index]
    if whole.start >= gap.end { continue }
    if whole.end <= gap.start { return }

    before = Stretch { start: whole.start, end: gap.start }
    after = Stretch { start: gap.end, end: whole.end }
    if before.is_empty() and after.is_empty() {
      _ = stretches.remove(index)
    } else if before.is_empty() {
      stretches[index] = after
    } else {
      stretches[index] = before
      if not after.is_empty() { stretches.insert(index + 1, after) }
    }
  }
}
