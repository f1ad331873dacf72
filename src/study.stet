// Works out the wakes and the findings for a snapshot.
import parallel
import ./blame { Finding, height_at }
import ./grounding
import ./scene { Scene }
import ./shore { Shore }
import ./snapshot { Snapshot, is_boat_so_far }
import ./wake { Wake }

// There's a wake for each of the snapshot's boats, and a finding for each mooring, in their order.
pub data Study { snapshot: Snapshot, shore: Shore, wakes: List<Wake>, findings: List<Finding> }

pub fn Study.of(take snapshot: Snapshot) -> Study {
  claim if succeeds { identical(result.snapshot, snapshot) }
  claim if succeeds { identical(result.shore, Shore.of(snapshot.land)) }

  // Every boat has its wake.
  claim if succeeds {
    result.wakes.size == snapshot.boats.size and every index, boat in snapshot.boats {
      identical(result.wakes[index], wake.shed(boat, snapshot.now))
    }
  }

  // There's no study of a moment by which a boat is found to have run aground.
  claim if succeeds {
    every index, boat in snapshot.boats {
      hull = result.wakes[index].hull
      grounding.find(boat, hull, snapshot.land, result.shore, snapshot.now) is none
    }
  }

  // So no hull is drawn with its keel on a side of any piece.
  claim if succeeds {
    every wake in result.wakes {
      every piece in snapshot.land {
        every side in piece.sides() { not side.touches(grounding.keel_of(wake.hull)) }
      }
    }
  }

  // Every mooring has its finding, which weighs all of the wakes.
  claim if succeeds {
    result.findings.size == snapshot.moorings.size and every index, mooring in snapshot.moorings {
      identical(
        result.findings[index],
        blame.investigate(mooring, result.wakes, result.shore, snapshot.now),
      )
    }
  }

  shore = Shore.of(snapshot.land)
  wakes = snapshot.boats.map(boat => wake.shed(boat, snapshot.now))
  groundings = List.filled_by(wakes.size, index => {
    grounding.find(snapshot.boats[index], wakes[index].hull, snapshot.land, shore, snapshot.now)
  })

  if groundings.filter_map(found => found).min_by(found => found.time) is some(first) { fail first }

  findings = parallel.map(
    snapshot.moorings,
    mooring => blame.investigate(mooring, wakes, shore, snapshot.now),
  )
  Study { snapshot, shore, wakes, findings }
}

// Every boat in a picture has a wake in any later study, and so a pen in that one's key.
pub proof fn no_boat_leaves(given: Scene, now: F64, until: F64) {
  require now <= until

  claim if Study.of(Snapshot.of(given, now)) returns shown
      and Study.of(Snapshot.of(given, until)) returns later {
    every drawn in shown.wakes {
      any kept in later.wakes { kept.name == drawn.name }
    }
  }
}

// No boat that has set out escapes the blame. If its waves reach 5 mm at a mooring, then it's
// blamed, or one with higher waves is, or one with the same whose name sorts first.
pub proof fn no_boat_is_overlooked(given: Scene, now: F64, boat_index: Int, mooring_index: Int) {
  require 0 <= boat_index < given.boats.size, 0 <= mooring_index < given.moorings.size
  require given.boats[boat_index].course[0].time <= now

  spec boat = given.boats[boat_index]
  spec mooring = given.moorings[mooring_index]
  claim if Study.of(Snapshot.of(given, now)) returns study {
    finding = study.findings[mooring_index]
    identical(finding.mooring, mooring) and any kept in study.snapshot.boats {
      height = height_at(mooring, wake.shed(kept, now), study.shore, now)
      is_boat_so_far(kept, boat, now)
        and (height < 5
          or (finding.worst() is some(worst)
            and (worst.height_mm > height
              or (worst.height_mm == height and worst.boat <= boat.name))))
    }
  }
}
