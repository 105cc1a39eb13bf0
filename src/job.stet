// What a scheduler is asked to do, what she reads for it, and how it ends.
import ./moves { Move, Obstacle, are_made_by, is_first_obstacle, slots_of, touches }
import ./timetable { Change, Outcome, Slot, Stamp, Version }

pub type Job = moves(parts: List<Move>) | view(List<Slot>)

// How a job ended.
pub type Ending =
  | viewed
  | blocked(Obstacle)  // What she read ruled a part out, so she submitted nothing.
  | decided(Stamp, Outcome)
  | dropped  // Her patience ran out. Her reading may be unfinished, and any tries were refused.

// A job, and the slots that she has read for it, as they were just before `at`.
pub data Reading { job: Job, at: Stamp, versions: Map<Slot, Version> }

pub data Report { reading: Reading, ending: Ending }

pub fn Job.slots(self) -> List<Slot> {
  claim every slot: Slot { result.has(slot) == @needs(slot) }

  match self {
    :moves(parts) => slots_of(parts)
    :view(slots) => slots
  }
}

pub spec fn Job.needs(self, slot: Slot) -> Bool {
  match self {
    :moves(parts) => touches(parts, slot)
    :view(slots) => slots.has(slot)
  }
}

pub spec fn Reading.is_whole(self) -> Bool {
  every slot: Slot {
    if @job.needs(slot) { @versions.has(slot) }
  }
}

// Whether the change is this whole job, planned from this reading and stamped later by its author.
pub spec fn Reading.leads_to(self, change: Change) -> Bool {
  @is_whole()
    and @at < change.stamp
    and @at.author == change.stamp.author
    and @job is :moves(parts)
    and are_made_by(parts, change.accesses, @versions, @at)
}

// Whether this is how the job should end with nothing submitted.
pub spec fn Reading.ends_in(self, ending: Ending) -> Bool {
  match @job {
    :view(_) => ending is :viewed
    :moves(parts) => ending is :blocked(obstacle) and is_first_obstacle(parts, @versions, obstacle)
  }
}
