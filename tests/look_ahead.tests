// Checks how far a view aims ahead of its players.

import ./helpers { Game, at, exact, frame_time, players_at }
import /src/geometry { Vec }
import /src/scene { Player }
import /src/settings { Settings }

// How far the view's center is ahead of a player who has run at this speed for ten seconds.
fn lead_at(speed: F64, settings: Settings, rate: Int = 50) -> F64 {
  var game = Game.empty(settings), lead = 0.0
  for tick in 0..10 * rate {
    x = speed * F64(tick) / F64(rate)
    lead = game.step([Vec { x, y: 0.0 }], 1s / rate)[0].center.x - x
  }

  lead
}

test "the view looks ahead of a runner, in either direction" {
  rate = each(30, 50, 240)
  expect 80.0 < lead_at(300.0, Settings {}, rate) < 90.0
  expect -90.0 < lead_at(-300.0, Settings {}, rate) < -80.0
  expect lead_at(300.0, exact) < 0.0
}

test "looking ahead stops at the limit, and leaves the player their margin" {
  far_sighted = Settings { ..exact, look_ahead: 1h.micros(), ease_time: 0 }
  expect lead_at(300.0, far_sighted) == 320.0
  expect lead_at(300.0, Settings { ..far_sighted, max_lead: at(1_000_000, 0) }) == 960.0 - 120.0
}

test "the view looks ahead of a fall, by the limit for that axis" {
  var game = Game.empty(Settings { ..exact, look_ahead: 1h.micros(), ease_time: 0 })
  _ = game.step([at(0, 0)])
  expect game.step([at(0, 10)])[0].center == at(0, 70)
}

test "one quick step only starts to build up the look-ahead" {
  var game = Game.empty(Settings { ..exact, look_ahead: 600ms.micros() })
  _ = game.step([at(0, 0)])
  _ = game.step([at(6, 0)])
  expect 0.0 < game.step([at(12, 0)])[0].center.x < 3.0
}

test "a tick of no time doesn't lose the look-ahead" {
  var steady = Game.empty(), paused = Game.empty()
  for tick in 0..50 {
    positions = [at(6 * tick, 0)]
    center = steady.step(positions)[0].center
    expect paused.step(positions)[0].center.distance_to(center) < 1e-6
    paused.tick(0s)
  }
}

test "a move on a tick of no time adds nothing to the look-ahead" {
  (is_timed, center) = each((true, 5153.5), (false, 4853.5))
  var game = Game([at(0)])
  for tick in 1..=1000 {
    if not is_timed { game.stand(at(5 * tick), 0s) }
    game.stand(at(5 * tick))
  }

  expect game.view().resting_center.x.is_near(center, 0.05) and game.view().zoom == 1.5
}

// A runner, and someone who fidgets far away.
fn runner_and_fidgeter(tick: Int) -> List<Vec> { [at(6 * tick, 0), at(9000 + tick % 2 * 20, 0)] }

test "a player's look-ahead and dead zone follow their id when the list is reordered" {
  var steady = Game.empty(), shuffled = Game.empty()
  for tick in 0..100 {
    shuffled.players = players_at(runner_and_fidgeter(tick))
    if tick % 3 == 2 { shuffled.players.reverse() }
    shuffled.tick(frame_time)
    expect shuffled.views() == steady.step(runner_and_fidgeter(tick))
  }
}

test "a player doesn't inherit the look-ahead or dead zone of one who leaves" {
  var game = Game.empty(Settings { ease_time: 0 })
  for tick in 0..100 { _ = game.step(runner_and_fidgeter(tick)) }

  game.players = [Player { id: 1, position: runner_and_fidgeter(101)[1] }]
  game.tick(frame_time)
  expect game.view().center == at(9000, 0)

  game.players = [Player { id: 7, position: at(9100, 0) }]
  game.tick(frame_time)
  expect game.view().center == at(9100, 0)
}
