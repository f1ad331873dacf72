// Works out the wakes and the findings for a snapshot.
import parallel
import ./blame { Finding }
import ./snapshot { Snapshot }
import ./wake { Wake }

// There's a wake for each of the snapshot's boats, and a finding for each mooring, in their order.
pub data Study { snapshot: Snapshot, wakes: List<Wake>, findings: List<Finding> }

pub fn Study.of(take snapshot: Snapshot) -> Study {
  wakes = snapshot.boats.map(boat => wake.shed(boat, snapshot.now))
  findings =
    parallel.map(snapshot.moorings, mooring => blame.investigate(mooring, wakes, snapshot.now))
  Study { snapshot, wakes, findings }
}
