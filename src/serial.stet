// The timetable that a Cluster's committed changes make, one at a time in timestamp order. This is
// for the proofs, and isn't in the program.
import ./cluster { Cluster, is_committed }
import ./guarantees { committed_write, is_serial }
import ./timetable { Slot, Stamp, Version, never_booked }

pub spec fn has_committed(cluster: Cluster, stamp: Stamp) -> Bool {
  cluster.changes.get(stamp) is some(change) and is_committed(cluster.nodes, change)
}

// The last committed change with an earlier stamp than `at`.
pub spec fn commit_before(cluster: Cluster, at: Stamp) -> Stamp? {
  opaque

  claim if result is some(last) { last < at and has_committed(cluster, last) }
  claim every stamp: Stamp {
    if stamp < at and has_committed(cluster, stamp) { result is some(last) and stamp <= last }
  }

  var last: Stamp? = none
  for stamp, _ in cluster.changes {
    invariant if last is some(found) { found < at and has_committed(cluster, found) }
    invariant every done: Stamp {
      if done < at and has_committed(cluster, done) and not _rest.has(done) {
        last is some(found) and done <= found
      }
    }

    if stamp < at and has_committed(cluster, stamp) and (last else stamp) <= stamp { last = stamp }
  }

  last
}

// What a slot holds just before `at`.
pub spec fn version_at(cluster: Cluster, slot: Slot, at: Stamp) -> Version {
  decreases (at.tick, at.author)

  last = commit_before(cluster, at) else return never_booked
  committed_write(cluster, last, slot) else version_at(cluster, slot, last)
}

// So all that's proved by `is_serial` is proved of this timetable.
pub proof fn serial_is_version_at(cluster: Cluster, slot: Slot, at: Stamp, version: Version) {
  require is_serial(cluster, slot, at, version)
  decreases (at.tick, at.author)
  claim version == version_at(cluster, slot, at)

  if commit_before(cluster, at) is some(last) and committed_write(cluster, last, slot) is none {
    serial_is_version_at(cluster, slot, last, version)
  }
}
