// Checks how shakes move the picture, fade and end.

import ./helpers { Game, at, pixel_of, seen }
import /camera { View }
import /src/geometry { Vec }

// How many pixels the picture is from its resting place, on the axis where that's more.
fn shake_size(view: View) -> F64 {
  offset = view.center.minus(view.resting_center).times(view.zoom)
  max(offset.x.abs(), offset.y.abs())
}

test "a shake fades, and ends exactly at rest" {
  var game = Game.empty()
  game.camera.shake(30.0, 1s.micros())
  var peaks = [0.0; 6]
  for tick in 1..60 {
    view = game.step([at(5, 5)])[0]
    peaks[tick / 10] = max(peaks[tick / 10], shake_size(view))
    expect view.resting_center == at(5, 5)
  }

  expect 30.0 >= peaks[0] > 25.0 > peaks[1] > peaks[2] > peaks[3] > peaks[4] > peaks[5] == 0.0
}

test "a shake moves the picture each way on both axes, and not along one line" {
  var game = Game.empty(), offsets = List<Vec>()
  game.camera.shake(30.0, 1h.micros())
  for _ in 0..100 { offsets.push(pixel_of(game.step([at(0, 0)])[0], at(0, 0))) }

  offsets = offsets.map(pixel => pixel.minus(at(960, 540)))

  corner = at(each(-1, 1), each(-1, 1))
  expect offsets.any(offset => offset.x * corner.x > 25.0 and offset.y * corner.y > 25.0)
  expect offsets.all(offset => offset.x.abs() <= 30.0 and offset.y.abs() <= 30.0)
}

// How far the picture has moved, in pixels, this long after some shakes of strength 40 began.
fn offset_after(time: Duration, durations: [Duration]) -> Vec {
  var game = Game.empty()
  for duration in durations { game.camera.shake(40.0, duration.micros()) }
  view = game.step([at(0, 0)], time)[0]
  view.center.times(view.zoom)
}

test "a shake fades by the time that passes, to a quarter when it's half over" {
  full = offset_after(520ms, [1_000_000h])
  expect full.x.abs() > 5.0 and full.y.abs() > 5.0
  expect offset_after(520ms, [1040ms]).distance_to(full.times(0.25)) < 1e-6
}

test "a short shake doesn't end a long one" {
  expect offset_after(520ms, [2s, 100ms]) == offset_after(520ms, [2s])
}

test "shakes add up, and move each view by the same pixels whatever its zoom" {
  var once = Game.empty(), twice = Game.empty()
  once.camera.shake(20.0, 1s.micros())
  twice.camera.shake(10.0, 1s.micros())
  twice.camera.shake(10.0, 1s.micros())
  size = shake_size(once.step([at(0, 0)])[0])
  views = twice.step([at(0, 0), at(600, 0), at(9000, 0)])
  expect views[0].zoom != views[1].zoom and views.all(view => shake_size(view).is_near(size, 1e-9))
}

test "a shake that's started on every tick keeps the picture moving" {
  var game = Game.empty(), xs = List<F64>()
  for _ in 0..100 {
    game.camera.shake(12.0, 400ms.micros())
    xs.push(game.step([at(0, 0)])[0].center.x)
  }

  expect xs[50..].any(x => x < -1.0) and xs[50..].any(x => x > 1.0)
}

// For each tick of a pattern that repeats, how many ticks the shake that it starts will last.
type Ticks = Int where 0 <= it <= 60
type Rhythm = List<Ticks> where 1 <= it.size <= 6

test "in any rhythm, shakes swing around the resting place and not beside it" (rhythm: Rhythm) {
  tick_time = 1s.micros() / each(30, 60, 144)
  var game = Game.empty(), centers = List<Vec>()
  for tick in 0..1200 {
    game.camera.shake(2.0, rhythm[tick % rhythm.size] * tick_time)
    centers.push(game.step([at(0, 0)], tick_time * 1us)[0].center)
  }

  for offsets in [centers.map(center => center.x), centers.map(center => center.y)] {
    expect offsets.sum().abs() <= offsets.sum(offset => offset.abs()) / 5.0
  }
}

test "the hardest shake leaves the player in view" {
  var game = Game.empty()
  game.camera.shake(1e9, 1h.micros())
  for _ in 0..20 {
    expect seen(game.step([at(0, 0)])[0]).padded(1e-6).has(at(0, 0))
  }
}
