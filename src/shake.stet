// Shakes that fade. They're only ever added to the views on their way out.

import math { tau }
import ./geometry { Vec }

// In cycles a second. They differ so that the picture doesn't move along one line, and are low
// enough to show at 30 frames a second.
const rate = Vec { x: 9.7, y: 12.3 }

// Both waves make a whole number of cycles in this time.
const period = 10s

type Shake { strength: F64, duration: Duration, age: Duration } where 0s <= age < duration

pub type Shakes {
  running: List<Shake>,
  // The shakes share one wave, which is this far into its period. With a wave each, shakes that
  // start in a steady stream would add up to an offset that stands still.
  phase: Duration,
}

pub fn Shakes.new() -> Shakes { Shakes { running: [], phase: 0s } }

pub spec fn Shakes.are_over(self) -> Bool { @running.is_empty() }

pub fn Shakes.add(edit self, strength: F64, duration: Duration) {
  if duration > 0s { @running.push(Shake { strength, duration, age: 0s }) }
}

pub fn Shakes.advance(edit self, elapsed: Duration) {
  require elapsed >= 0s

  if @running.is_empty() { return }

  @phase = (@phase + elapsed) % period
  @running = @running.filter_map(shake => {
    age = shake.age + elapsed
    if age < shake.duration { Shake { ..shake, age } } else { none }
  })
}

// How far to move the picture now, in pixels. It's none once every shake has faded.
pub fn Shakes.offset(self) -> Vec? {
  if @running.is_empty() { return none }

  seconds = @phase.float_seconds()
  strength = @running.sum(shake => shake.faded_strength())
  Vec { x: wave(rate.x * seconds), y: wave(rate.y * seconds) }.times(strength)
}

fn Shake.faded_strength(self) -> F64 {
  left = 1.0 - @age.float_seconds() / @duration.float_seconds()
  @strength * left * left
}

fn wave(cycles: F64) -> F64 { (tau * (cycles - cycles.floor())).sin() }
