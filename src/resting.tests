import ./messages { Abort }
import ./samples { art, hall, look_at }
import ./shard { Shard }
import ./timetable { Refusal }

const ann = Party.scheduler(0)

// Resting is allowed, and ann is waiting for the outcome of Art.
fn ann_resting() -> Resting {
  var resting = Resting(timeout: 5)
  resting.note_timeout(10_001)
  expect resting.begin(ann, skipped: 10_006, Wait { changes: [art().stamp] }, 10_001) is none
  resting
}

fn Resting.woken_by(edit self, edit node: Node, request: Request) -> List<Party> {
  before = @standing_before(node, request) else panic("the request names a change")
  _ = node.receive(request)
  @parties_to_wake(node, request, before)
}

test "new work wakes a node, and the same request again doesn't" {
  var resting = ann_resting(), node = Node(Shard(1))
  request = each(Request.submit(art()), Request.offer(art()), Request.prepare(art(), 2))
  expect resting.woken_by(edit node, request) == [:node(1)]
  expect resting.woken_by(edit node, request) == []
}

test "an outcome wakes whoever waits for it, even if it comes with a read" {
  var resting = ann_resting(), node = Node(Shard(1))
  abort = Abort { stamp: art().stamp, refusal: Refusal { slot: hall, conflict: :held } }
  :to_node(_, look) = look_at(9, hall, abort) else panic("a look goes to a node")
  request = each(Request.decided(art().stamp, :committed), look)
  expect resting.woken_by(edit node, request) == [ann]
  expect resting.wake(ann, 20_000) == 20_001 and resting.wake(ann, 20_000) is none
}
