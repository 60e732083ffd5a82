// Shakes that fade. They're only ever added to the views on their way out.

import math { tau }
import ./geometry { Vec }

// In cycles a second. They differ so that the picture doesn't move along one line, and are low
// enough to show at 30 frames a second.
const rate = Vec { x: 9.7, y: 12.3 }

type Shake { strength: F64, duration: Duration, age: Duration } where 0s <= age < duration

pub type Shakes { running: List<Shake> }

pub fn Shakes.new() -> Shakes { Shakes { running: [] } }

pub fn Shakes.add(edit self, strength: F64, duration: Duration) {
  if duration > 0s { @running.push(Shake { strength, duration, age: 0s }) }
}

pub fn Shakes.advance(edit self, elapsed: Duration) {
  require elapsed >= 0s

  @running = @running.filter_map(shake => {
    age = shake.age + elapsed
    if age < shake.duration { Shake { ..shake, age } } else { none }
  })
}

// How far to move the picture now, in pixels. It's none once every shake has faded.
pub fn Shakes.offset(self) -> Vec? {
  if @running.is_empty() { return none }

  var offset = Vec { x: 0.0, y: 0.0 }
  for shake in @running { offset = offset.plus(shake.offset()) }
  offset
}

fn Shake.offset(self) -> Vec {
  seconds = @age.float_seconds()
  left = 1.0 - seconds / @duration.float_seconds()
  Vec { x: wave(rate.x * seconds), y: wave(rate.y * seconds) }.times(@strength * left * left)
}

fn wave(cycles: F64) -> F64 { (tau * (cycles - cycles.floor())).sin() }
