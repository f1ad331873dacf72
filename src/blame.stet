// Finds which boat rocks a mooring most.
import ./land { Piece }
import ./record { Extremes, Record, measure }
import ./scene { Mooring }
import ./shore { Shore }
import ./wake { Wake }

// A lower wave rocks nothing. Long swells of a millimeter or two run far ahead of any wake, over
// water that looks calm.
const least_felt_mm = 5

// What one boat did at one mooring.
pub data Impact { boat: Text, record: Record, extremes: Extremes, height_mm: Size }

// `impacts` has each boat whose waves were felt at the mooring, with the highest first.
pub data Finding { mooring: Mooring, impacts: List<Impact> }

fn impact_of(wake: Wake, shore: Shore, mooring: Mooring, now: F64) -> Impact {
  record = measure(wake, shore, mooring.place(), now)
  extremes = record.extremes()
  Impact { boat: wake.name, record, extremes, height_mm: extremes.height_mm() }
}

// The highest waves come first, and boats that tie are in order of name.
spec fn is_ranked(impacts: [Impact]) -> Bool {
  every later in 0..impacts.size {
    every earlier in 0..later {
      (a, b) = (impacts[earlier], impacts[later])
      a.height_mm > b.height_mm or (a.height_mm == b.height_mm and a.boat < b.boat)
    }
  }
}

// Boats that tie stay in the order given.
fn Finding.of(mooring: Mooring, impacts: [Impact]) -> Finding {
  spec is_in_name_order = every later in 0..impacts.size {
    every earlier in 0..later { impacts[earlier].boat < impacts[later].boat }
  }

  claim if is_in_name_order { is_ranked(result.impacts) }

  claim every listed in result.impacts {
    listed.height_mm >= 5 and any impact in impacts { identical(impact, listed) }
  }

  felt = impacts.filter(impact => impact.height_mm >= least_felt_mm)
  Finding { mooring, impacts: felt.sorted_by(impact => -impact.height_mm) }
}

// Returns the impact of the boat that's to blame, if any is.
pub fn Finding.worst(self) -> read Impact? { @impacts.first() }

pub fn height_at(mooring: Mooring, wake: Wake, shore: Shore, now: F64) -> Int {
  measure(wake, shore, mooring.place(), now).extremes().height_mm()
}

// Where no land reflects, no height is greater than with no land.
pub proof fn shelter_never_adds(mooring: Mooring, wake: Wake, pieces: [Piece], now: F64) {
  require every piece in pieces { piece.reflect == 0.0 }

  claim if height_at(mooring, wake, Shore.of(pieces), now) returns sheltered
      and height_at(mooring, wake, Shore.of([]), now) returns open {
    sheltered <= open
  }
}

pub fn investigate(mooring: Mooring, wakes: [Wake], shore: Shore, now: F64) -> Finding {
  claim identical(result.mooring, mooring)

  // No boat is blamed exactly when no boat's waves there reach 5 mm.
  claim (result.worst() is none) == every wake in wakes { height_at(mooring, wake, shore, now) < 5 }

  // The boat that's blamed is one of these, it's given its own height, and no boat's is larger.
  claim if result.worst() is some(worst) {
    any wake in wakes {
      wake.name == worst.boat and height_at(mooring, wake, shore, now) == worst.height_mm
    }
  }

  claim if result.worst() is some(worst) {
    every wake in wakes { height_at(mooring, wake, shore, now) <= worst.height_mm }
  }

  // Each boat that was felt is listed with its own height and record, and no other is.
  claim every wake in wakes {
    if height_at(mooring, wake, shore, now) >= 5 {
      any impact in result.impacts {
        impact.boat == wake.name and impact.height_mm == height_at(mooring, wake, shore, now)
      }
    }
  }

  claim every impact in result.impacts {
    impact.height_mm >= 5 and any wake in wakes {
      impact.boat == wake.name
        and impact.height_mm == height_at(mooring, wake, shore, now)
        and identical(impact.record, measure(wake, shore, mooring.place(), now))
    }
  }

  // If the wakes are in order of name, a tie goes to the name that sorts first.
  spec is_in_name_order = every later in 0..wakes.size {
    every earlier in 0..later { wakes[earlier].name < wakes[later].name }
  }

  claim if is_in_name_order { is_ranked(result.impacts) }

  Finding.of(mooring, wakes.map(wake => impact_of(wake, shore, mooring, now)))
}
