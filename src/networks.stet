// Decides the fate of each message on the simulated network.
import random { Rng }

pub type Percent = Int where 0 <= it <= 100, "must be from 0 to 100"

// A late message takes up to this much longer, which outlasts every node's patience.
pub const longest_lateness = 10s

pub data Network { loss: Percent, repeats: Percent, late: Percent, delay: Duration }

pub const healthy = Network { loss: 0, repeats: 0, late: 0, delay: 10ms }

// Returns how long each copy of a message takes to arrive, from the first to the last.
pub fn Network.delays(self, edit rng: Rng) -> List<Duration> {
  var delays = List<Duration>()
  if happens(@loss, edit rng) { return delays }
  for _ in 0..if happens(@repeats, edit rng) { 2 } else { 1 } {
    lateness = if happens(@late, edit rng) { up_to(longest_lateness, edit rng) } else { 0s }
    delays.push(up_to(@delay, edit rng) + lateness)
  }

  delays.sorted()
}

pub fn happens(chance: Percent, edit rng: Rng) -> Bool { rng.below(100) < chance }

// Returns at least a millisecond, so that simulated time always moves on.
pub fn up_to(longest: Duration, edit rng: Rng) -> Duration {
  Duration.from_ms(1 + rng.below(max(longest.ms(), 1)))
}

test "messages are lost, repeated and late as often as the network says" {
  var rng = random.new(1)
  network = Network { loss: 20, repeats: 50, late: 10, delay: 40ms }
  fates = List.filled_by(10_000, _ => network.delays(edit rng))
  expect 1800 < fates.count(delays => delays.is_empty()) < 2200
  expect 3800 < fates.count(delays => delays.size == 2) < 4200
  expect 1000 < fates.sum(delays => delays.count(delay => delay > 40ms)) < 1400
}

test "a healthy network delivers each message once, and soon" (seed: u32) {
  var rng = random.new(seed)
  expect healthy.delays(edit rng) is [delay] and 1ms <= delay <= 10ms
}
