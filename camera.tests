import ./src/scene { Interest }
import ./src/seating { Player }

const frame_time = 20ms.micros()

// Follows the players' exact positions, so that a test can tell where a view should be.
const exact = Settings { dead_zone: Vec { x: 0.0, y: 0.0 }, look_ahead: 0 }

fn at(x: F64, y: F64) -> Vec { Vec { x, y } }

// Players whose ids count from 0.
fn players_at(positions: [Vec]) -> List<Player> {
  List.filled_by(positions.size, id => Player { id, position: positions[id] })
}

fn on_hd(players: [Player]) -> Scene { Scene { width: 1920, height: 1080, players } }

fn Camera.step(edit self, positions: [Vec]) -> List<View> {
  @tick(on_hd(players_at(positions)), frame_time)
}

test "a lone player is in the middle of the screen, at the closest zoom" {
  var camera = Camera(Settings {})
  rect = Rect { x: 0, y: 0, width: 1920, height: 1080 }
  expect camera.step([at(7.0, 9.0)])
    == [View { rect, center: at(7.0, 9.0), resting_center: at(7.0, 9.0), zoom: 1.5, players: [0] }]
}

test "a view zooms out just enough to keep the margin" {
  var camera = Camera(Settings {})
  [view] = camera.step([at(0.0, 0.0), at(1296.0, 0.0)]) else panic("one view holds both")
  expect view.center == at(648.0, 0.0) and view.zoom == 1.25
}

test "a view lists its players in the scene's order" {
  var camera = Camera(Settings {})
  players = players_at([at(0.0, 0.0), at(1.0, 0.0), at(2.0, 0.0)])
  expect camera.tick(on_hd([players[1], players[2], players[0]]), 0)[0].players == [1, 2, 0]
}

test "with nobody playing, one view stays where it was" {
  var camera = Camera(Settings {})
  _ = camera.step([at(7.0, 9.0), at(5000.0, 0.0)])
  expect camera.step([]).map(view => (view.rect.width, view.center)) == [(1920, at(7.0, 9.0))]
}

test "settings that are out of range are refused" {
  expect Camera(Settings { min_zoom: each(0.0, 0.0009, 10_001.0, F64.nan()) }) fails :min_zoom
  expect Camera(Settings { max_zoom: each(0.5, F64.infinity()) }) fails :max_zoom
  expect Camera(Settings { margin: -1.0 }) fails :margin
  expect Camera(Settings { dead_zone: each(at(-1.0, 0.0), at(0.0, -1.0)) }) fails :dead_zone
  expect Camera(Settings { look_ahead: -1 }) fails :look_ahead
  expect Camera(Settings { max_lead: each(at(2e9, 0.0), at(0.0, 2e9)) }) fails :max_lead
  expect Camera(Settings { ease_time: -1 }) fails :ease_time
  expect Camera(Settings { merge_delay: -1 }) fails :merge_delay
}

test "jump_height and fall_lead are lengths from 0 to 1e9" {
  (good, bad) = (each(0.0, 1e9), each(-1.0, 2e9, F64.nan()))
  expect Camera(Settings { jump_height: good, fall_lead: good }) succeeds
  expect Camera(Settings { jump_height: bad }) fails :jump_height
  expect Camera(Settings { fall_lead: bad }) fails :fall_lead
}

test "a bad tick is refused" {
  var camera = Camera(Settings {})
  two = players_at([at(0.0, 0.0), at(1.0, 0.0)])
  expect camera.tick(on_hd(two), -1) fails :negative_time
  expect camera.tick(Scene { ..on_hd(two), width: each(0, 1_000_001) }, 0) fails :bad_screen
  expect camera.tick(Scene { ..on_hd(two), height: 1 }, 0) fails :too_many_players
  expect camera.tick(on_hd([two[0], two[1], two[0]]), 0) fails :repeated_id(2)
  expect camera.step([at(0.0, 0.0), at(0.0, each(F64.nan(), -2e9))]) fails :bad_player(1)
  expect camera.step([at(each(-2e9, 2e9), 0.0)]) fails :bad_player(0)
}

// Plays the same scene for a while, and returns the last views.
fn Camera.hold(edit self, scene: Scene, time: Duration = 20s) -> List<View> {
  for _ in 1..time.micros() / frame_time { _ = @tick(scene, frame_time) }
  @tick(scene, frame_time)
}

test "fidgets inside the dead zone don't move the view at all" (fidgets: List<(i8, i8)>) {
  var camera = Camera(Settings {})
  first = camera.step([at(0.0, 0.0), at(1300.0, 0.0)])
  for (x, y) in fidgets {
    offset = at(F64(x) / 128.0 * 24.0, F64(y) / 128.0 * 48.0)
    expect camera.step([offset, at(1300.0, 0.0).minus(offset)]) == first
  }
}

test "a fidget doesn't split and merge the screen over and over" {
  var camera = Camera(Settings {}), counts = List<Int>()
  _ = camera.step([at(600.0, 1000.0), at(1200.0, 200.0), at(400.0, 400.0), at(200.0, 600.0)])
  for y in [400.0, 412.0, 400.0, 412.0] {
    positions = [at(1600.0, 900.0), at(300.0, y), at(1100.0, 1200.0), at(200.0, 100.0)]
    counts.push(camera.hold(on_hd(players_at(positions)), 3s).size)
  }

  expect counts[1..].all(count => count == counts[1])
}

test "a step out of the dead zone is followed to its edge" {
  var camera = Camera(Settings {})
  _ = camera.step([at(0.0, 0.0)])
  center = camera.hold(on_hd(players_at([at(100.0, -100.0)])))[0].center
  expect center.distance_to(at(76.0, -52.0)) < 1e-6
}

// How far the view's center is ahead of a player who has run at this speed for ten seconds.
fn lead_at(speed: F64, settings: Settings, rate: Int = 50) -> F64 {
  var camera = Camera(settings), lead = 0.0
  for tick in 0..10 * rate {
    x = speed * F64(tick) / F64(rate)
    lead = camera.tick(on_hd(players_at([at(x, 0.0)])), 1s.micros() / rate)[0].center.x - x
  }

  lead
}

test "the view looks ahead of a runner, in either direction" {
  rate = each(30, 50, 240)
  expect 80.0 < lead_at(300.0, Settings {}, rate) < 90.0
  expect -90.0 < lead_at(-300.0, Settings {}, rate) < -80.0
  expect lead_at(300.0, exact) < 0.0
}

test "looking ahead stops at the limit, and leaves the player their margin" {
  far_sighted = Settings { ..exact, look_ahead: 1h.micros(), ease_time: 0 }
  expect lead_at(300.0, far_sighted) == 320.0
  expect lead_at(300.0, Settings { ..far_sighted, max_lead: at(1e6, 0.0) }) == 960.0 - 120.0
}

test "the view looks ahead of a fall, by the limit for that axis" {
  var camera = Camera(Settings { ..exact, look_ahead: 1h.micros(), ease_time: 0 })
  _ = camera.step([at(0.0, 0.0)])
  expect camera.step([at(0.0, 10.0)])[0].center == at(0.0, 70.0)
}

test "one quick step only starts to build up the look-ahead" {
  var camera = Camera(Settings { ..exact, look_ahead: 600ms.micros() })
  _ = camera.step([at(0.0, 0.0)])
  _ = camera.step([at(6.0, 0.0)])
  expect 0.0 < camera.step([at(12.0, 0.0)])[0].center.x < 3.0
}

test "a tick of no time doesn't lose the look-ahead" {
  var steady = Camera(Settings {}), paused = Camera(Settings {})
  for tick in 0..50 {
    players = players_at([at(6.0 * F64(tick), 0.0)])
    center = steady.tick(on_hd(players), frame_time)[0].center
    expect paused.tick(on_hd(players), frame_time)[0].center.distance_to(center) < 1e-6
    _ = paused.tick(on_hd(players), 0)
  }
}

// A runner, and someone who fidgets far away.
fn runner_and_fidgeter(tick: Int) -> List<Player> {
  players_at([at(6.0 * F64(tick), 0.0), at(9000.0 + F64(tick % 2) * 20.0, 0.0)])
}

test "a player's look-ahead and dead zone follow their id when the list is reordered" {
  var steady = Camera(Settings {}), shuffled = Camera(Settings {})
  for tick in 0..100 {
    players = runner_and_fidgeter(tick)
    reordered = if tick % 3 == 2 { players.reversed() } else { players }
    expect shuffled.tick(on_hd(reordered), frame_time) == steady.tick(on_hd(players), frame_time)
  }
}

test "a player doesn't inherit the look-ahead or dead zone of one who leaves" {
  var camera = Camera(Settings { ease_time: 0 })
  for tick in 0..100 {
    _ = camera.tick(on_hd(runner_and_fidgeter(tick)), frame_time)
  }

  fidgeter = runner_and_fidgeter(101)[1]
  expect camera.tick(on_hd([fidgeter]), frame_time)[0].center == at(9000.0, 0.0)

  newcomer = Player { id: 7, position: at(9100.0, 0.0) }
  expect camera.tick(on_hd([newcomer]), frame_time)[0].center == newcomer.position
}

fn room(left: F64, top: F64, right: F64, bottom: F64) -> Bounds {
  Bounds { min: at(left, top), max: at(right, bottom) }
}

fn Camera.step_in(edit self, rooms: [Bounds], positions: [Vec]) -> List<View> {
  @tick(Scene { ..on_hd(players_at(positions)), rooms }, frame_time)
}

test "a bad room is refused" {
  var camera = Camera(Settings {})
  bad = each(
    room(0.0, 0.0, 0.0, 9.0),
    room(0.0, 0.0, 9.0, 0.0),
    room(0.0, 9.0, 9.0, 0.0),
    room(-2e9, 0.0, 9.0, 9.0),
    room(0.0, 0.0, 9.0, F64.infinity()),
  )
  expect camera.step_in([room(0.0, 0.0, 9.0, 9.0), bad], []) fails :bad_room(1)
}

test "a bad interest is refused" {
  good = Interest { position: at(0.0, 0.0), radius: 0.0, weight: 1.0 }
  bad = each(
    Interest { ..good, position: at(F64.nan(), 0.0) },
    Interest { ..good, radius: -1.0 },
    Interest { ..good, weight: -0.1 },
    Interest { ..good, weight: 1.1 },
  )
  var camera = Camera(Settings {})
  expect camera.tick(Scene { ..on_hd([]), interests: [good, bad] }, frame_time) fails :bad_interest(
    1
  )
}

test "a bad shake is refused, and one of no length does nothing" {
  var camera = Camera(Settings {})
  expect camera.shake(each(-1.0, 2e9, F64.infinity(), F64.nan()), 1s.micros()) fails :strength
  expect camera.shake(1.0, -1) fails :duration
  camera.shake(9.0, 0)
  view = camera.step([at(0.0, 0.0)])[0]
  expect view.center == view.resting_center
}
