// A simulated network that delays, repeats and loses messages. The same seed gives the same faults.
import random

pub type Percent = Int where 0 <= it <= 100
pub type Elapsed = Duration where it >= 0s, "can't be negative"

pub data Conditions {
  loss: Percent = 0,
  repeat: Percent = 0,
  min_delay: Elapsed = 10ms,
  max_delay: Elapsed = 10ms,
  seed: Int = 0,
} where min_delay <= max_delay

pub type Network { conditions: Conditions, rng: random.Rng }

pub fn Network.new(conditions: Conditions) -> Network {
  Network { conditions, rng: random.new(conditions.seed) }
}

// Decides the fate of one message: how long each copy of it takes, with no copies if it's lost.
pub fn Network.delays(edit self) -> List<Duration> {
  claim every delay in result { delay >= 0s }

  if @happens(@conditions.loss) { return [] }
  if @happens(@conditions.repeat) { [@delay(), @delay()] } else { [@delay()] }
}

fn Network.happens(edit self, chance: Percent) -> Bool { @rng.below(100) < chance }

fn Network.delay(edit self) -> Duration {
  spread = @conditions.max_delay - @conditions.min_delay
  @conditions.min_delay + @rng.below(spread / 1ms + 1) * 1ms
}

test "messages are lost, repeated and delayed as the conditions say" {
  var network = Network(Conditions { loss: 20, repeat: 50, min_delay: 5ms, max_delay: 7ms })
  fates = List.filled_by(1000, _ => network.delays())
  expect 150 < fates.count(copies => copies.size == 0) < 250
  expect 350 < fates.count(copies => copies.size == 2) < 450
  expect Set.of(fates.flat_map(copies => copies)) == Set.of([5ms, 6ms, 7ms])
}

test "0% is never, 100% is always, and each copy has its own delay" {
  var calm = Network(Conditions {}), cut = Network(Conditions { loss: 100 })
  var echoing = Network(Conditions { repeat: 100, max_delay: 1s })
  expect List.filled_by(1000, _ => calm.delays()).all(copies => copies == [10ms])
  expect List.filled_by(1000, _ => cut.delays()).all(copies => copies.is_empty())
  expect List.filled_by(1000, _ => echoing.delays()).count(copies => copies[0] != copies[1]) > 990
}
