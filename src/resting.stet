// Decides who rests in an outage, and when they ask again, so that its length costs nothing. Only
// someone whom futility.stet shows to be asking in vain ever rests.
//
// A standstill isn't a lull. A drop doesn't interrupt one, or a queue of stuck jobs would be played
// in full, and all of a run's standstills are added up.
import ./futility { Outlook, Wait }
import ./lull { stamina }
import ./messages { Envelope, Party, Request }
import ./network { shortest_delay }
import ./node { Node }
import ./timetable { NodeId, Stamp }

// A standstill begins once this many timeouts pass with no cue, and no job ending but by a drop.
const standstill_after = 10

// A run is played in full until its standstills have lasted this many timeouts in all, or shards
// have held back reads of this many slots in them, which is slow work. Resting is allowed from then
// on.
const full_timeouts = 2000
const full_held_slots = 1_000_000

// How much of a run has been spent standing still.
type Standstills {
  // The tick after which it's a standstill, unless something moves first.
  next_from: Int = 0,
  // Their length in ticks, up to `counted_to`.
  length: Int = 0,
  counted_to: Int = 0,
  // How many slots were in all the reads that shards held back in them.
  held_slots: Int = 0,
}

pub type Resting {
  timeout: Size,
  standstills: Standstills = Standstills {},
  // Who's resting, and when each would have timed out next.
  skipped_alarms: Map<Party, Int> = Map(),
  // Whom to wake, if they're still resting, when a node learns each change's outcome.
  listeners: Map<Stamp, Set<Party>> = Map(),
}

pub fn Resting.new(timeout: Size) -> Resting { Resting { timeout } }

// A cue has come, or a job has ended other than by a drop.
pub fn Resting.note_movement(edit self, now: Int) {
  @standstills.next_from = now + standstill_after * @timeout
}

pub fn Resting.note_timeout(edit self, now: Int) {
  edit still = @standstills
  still.length += max(now - max(still.next_from, still.counted_to), 0)
  still.counted_to = now
}

pub fn Resting.note_held_read(edit self, slot_count: Size, now: Int) {
  if now > @standstills.next_from { @standstills.held_slots += slot_count }
}

fn Resting.is_allowed(self) -> Bool {
  @standstills.length > full_timeouts * @timeout or @standstills.held_slots > full_held_slots
}

// What a scheduler who has just timed out, and sent `outbox`, may rest for, if she may.
pub fn Resting.scheduler_wait(self, outlook: Outlook, outbox: [Envelope]) -> Wait? {
  if @is_allowed() { outlook.scheduler_wait(outbox) } else { none }
}

pub fn Resting.node_wait(self, outlook: Outlook, id: NodeId) -> Wait? {
  if @is_allowed() { outlook.node_wait(id) } else { none }
}

pub fn Resting.has(self, party: Party) -> Bool { @skipped_alarms.has(party) }

// Has a party rest through the alarm at `skipped`. Returns the alarm that ends the rest, if any.
pub fn Resting.begin(edit self, party: Party, skipped: Int, wait: Wait, now: Int) -> Int? {
  @skipped_alarms[party] = skipped
  for stamp in wait.changes { @listeners.get_or_insert(stamp, Set()).add(party) }
  wait.until.map(useful_from => @alarm_after_rest(skipped, useful_from, now))
}

// Ends a party's rest because there's news. Returns its next alarm, or none if it wasn't resting.
pub fn Resting.wake(edit self, party: Party, now: Int) -> Int? {
  skipped = try @skipped_alarms.swap_remove(party)
  @alarm_after_rest(skipped, useful_from: now, now)
}

// Ends any rest of a party that has moved on by itself, or crashed.
pub fn Resting.end(edit self, party: Party) { @skipped_alarms.swap_remove(party) }

// The first timeout, had the party never rested, whose request could arrive from `useful_from` on.
// One who'd have run out of stamina by then has no pace to keep, and asks at once.
fn Resting.alarm_after_rest(self, skipped: Int, useful_from: Int, now: Int) -> Int {
  if useful_from - skipped > stamina * @timeout { return useful_from }
  earliest = max(useful_from - shortest_delay, max(now, skipped))
  skipped + (earliest - skipped).round_up(@timeout)
}

// Where a node stands on one change.
pub type Standing { stamp: Stamp, has_outcome: Bool, is_counting: Bool, is_in_doubt: Bool }

fn standing_of(node: Node, stamp: Stamp) -> Standing {
  Standing {
    stamp,
    has_outcome: node.shard.outcomes.has(stamp),
    is_counting: node.rounds.has(stamp),
    is_in_doubt: node.shard.in_doubt.has(stamp),
  }
}

// A request can only alter where a node stands on the one change that it names. This notes that
// beforehand, for `parties_to_wake`. It's none if the request can't wake anyone.
pub fn Resting.standing_before(self, node: Node, request: Request) -> Standing? {
  if not @is_allowed() { return none }
  standing_of(node, try request.subject())
}

// Whose asking may get somewhere, now that the node has taken the request. That's the node itself
// after a vote or new work, and whoever was waiting for an outcome that it has learned.
pub fn Resting.parties_to_wake(
  edit self,
  node: Node,
  request: Request,
  before: Standing,
) -> List<Party> {
  after = standing_of(node, before.stamp)
  has_new_work =
    (after.is_counting and not before.is_counting) or (after.is_in_doubt and not before.is_in_doubt)

  var parties = List<Party>()
  if has_new_work or request is :vote(_, _, _) { parties.push(:node(node.shard.id)) }
  if after.has_outcome
      and not before.has_outcome
      and @listeners.swap_remove(after.stamp) is some(waiting) {
    parties.append(waiting.keys())
  }

  parties
}
