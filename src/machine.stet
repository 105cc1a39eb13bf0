// A node in the simulator, and whether it's up.
import ./node { Node }

// A node that's `off` stays so until the script restarts it.
pub type Power = on | off | off_until(Int)

pub data Machine {
  node: Node,
  power: Power = :on,
  // The ticks at which the script restarts it, in order.
  restarts: List<Int> = [],
}

pub fn Machine.next_restart(self, now: Int) -> Int? {
  @restarts.get(@restarts.partition_point(at => at <= now))
}
