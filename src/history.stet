// The history of one slot, kept in timestamp order.
//
// A read at a stamp gets the last version before that stamp. Once it has been asked for, no new
// write may slip in below it. That one rule orders the changes, and keeps half a move out of sight.
import ./timetable { Access, Booking, Conflict, Stamp, Version, never_booked, origin }

pub type History {
  // The committed writes, oldest first.
  pub readonly versions: List<Version> = [],
  // A write that the shard has voted for, and whose outcome it hasn't heard.
  pub readonly pending: Version? = none,
  // The latest stamp at which anyone has asked to read the slot. Every write is a read too.
  pub readonly read_mark: Stamp = origin,
}
  claim every j in 0..@versions.size {
    every i in 0..j { @versions[i].stamp < @versions[j].stamp }
  }
  claim every version in @versions { origin < version.stamp <= @read_mark }
  claim if @pending is some(write) {
    origin < write.stamp <= @read_mark
      and every version in @versions { version.stamp < write.stamp }
  }
  // An answer that has been given stays right, whatever happens to the slot afterward. And once
  // it's marked for a reader, only the write that holds it then can keep her waiting.
  claim every method { keeps_answers(old self, self) }

pub fn History.new() -> History { History {} }

// Whether what the slot held just before `at` can no longer change.
pub spec fn History.is_final(self, at: Stamp) -> Bool { at <= @read_mark and not @is_unsettled(at) }

pub spec fn keeps_answers(was: History, now: History) -> Bool {
  was.read_mark <= now.read_mark
    and (if now.pending is some(write) { was.pending == write or was.read_mark < write.stamp })
    and every at: Stamp {
      if was.is_final(at) {
        now.is_final(at) and now.version_before(at) == was.version_before(at)
      }
    }
}

// What the committed writes with earlier stamps than `at` leave in the slot.
pub fn History.version_before(self, at: Stamp) -> Version {
  claim result == never_booked or (@versions.has(result) and result.stamp < at)
  claim every version in @versions {
    if version.stamp < at { version.stamp <= result.stamp }
  }

  earlier = @versions.partition_point(version => version.stamp < at)
  if earlier == 0 { never_booked } else { @versions[earlier - 1] }
}

// The stamp of the last write, committed or in doubt.
pub fn History.last_write(self) -> Stamp {
  @pending?.stamp else @versions.last()?.stamp else origin
}

// Whether a read at `at` depends on a write that may yet commit or abort.
pub fn History.is_unsettled(self, at: Stamp) -> Bool {
  @pending is some(write) and write.stamp < at
}

// Shuts out any new write that a read at `at` would have to wait for, and no later one.
pub fn History.mark(edit self, at: Stamp) {
  claim @versions == old @versions and @pending == old @pending
  claim @read_mark == max(old @read_mark, at)

  if @read_mark < at { @read_mark = at }
}

// Why a change with this stamp can't make this access, or none if it can.
pub fn History.conflict(self, stamp: Stamp, access: Access) -> Conflict? {
  // A change is only refused for something that really is in its way.
  claim if result == :changed { @version_before(stamp) != access.seen }
  claim if result == :held {
    @pending is some(write) and (write.stamp < stamp or access.write is not none)
  }

  claim if result == :overtaken { access.write is not none and stamp <= @read_mark }

  // Whoever has a slot to herself, and saw its last version, can use it.
  claim if @pending is none
      and @read_mark < stamp
      and access.seen == (@versions.last() else never_booked) {
    result is none
  }

  if @version_before(stamp) != access.seen { return :changed }
  if @is_unsettled(stamp) { return :held }
  if access.write is none { return none }
  if @pending is not none { return :held }
  if stamp <= @read_mark { return :overtaken }
  none
}

// Keeps an access's read true, and holds the slot for its write until `settle`.
pub fn History.accept(edit self, stamp: Stamp, access: Access) {
  proved require @conflict(stamp, access) is none
  claim @is_final(stamp) and @version_before(stamp) == access.seen
  claim @versions == old @versions
  claim @read_mark == old @read_mark or @read_mark == stamp
  claim @pending
    == if access.write is some(booking) { Version { stamp, booking } } else { old @pending }

  @mark(stamp)
  if access.write is some(booking) { @pending = Version { stamp, booking } }
}

// Commits or drops the pending write.
pub fn History.settle(edit self, commits: Bool) {
  require @pending is not none
  claim @pending is none
  claim if old @pending is some(write) {
    @versions == if commits { old @versions + [write] } else { old @versions }
  }

  if @pending.take() is some(write) and commits { @versions.push(write) }
}
