// Checks the simplest calls, and those that are refused. tests/ has a file for each other subject.

import ./src/scene { Interest }
import ./tests/helpers { Game, at, players_at, room }

fn on_hd(players: [Player]) -> Scene { Scene { width: 1920, height: 1080, players } }

test "a lone player is in the middle of the screen, at the closest zoom" {
  var game = Game.empty()
  rect = Rect { x: 0, y: 0, width: 1920, height: 1080 }
  expect game.step([at(7, 9)])
    == [View { rect, center: at(7, 9), resting_center: at(7, 9), zoom: 1.5, players: [0] }]
}

test "a view zooms out just enough to keep the margin" {
  var game = Game.empty()
  [view] = game.step([at(0, 0), at(1296, 0)]) else panic("one view holds both")
  expect view.center == at(648, 0) and view.zoom == 1.25
}

test "with nobody playing, one view stays where it was" {
  var game = Game.empty()
  _ = game.step([at(7, 9), at(5000, 0)])
  expect game.step([]).map(view => (view.rect.width, view.center)) == [(1920, at(7, 9))]
}

test "settings that are out of range are refused" {
  expect Camera(Settings { min_zoom: each(0.0, 0.0009, 10_001.0, F64.nan()) }) fails :min_zoom
  expect Camera(Settings { max_zoom: each(0.5, F64.infinity()) }) fails :max_zoom
  expect Camera(Settings { margin: -1.0 }) fails :margin
  expect Camera(Settings { dead_zone: each(at(-1, 0), at(0, -1)) }) fails :dead_zone
  expect Camera(Settings { look_ahead: -1 }) fails :look_ahead
  too_far = each(Vec { x: 2e9, y: 0.0 }, Vec { x: 0.0, y: 2e9 })
  expect Camera(Settings { max_lead: too_far }) fails :max_lead
  expect Camera(Settings { ease_time: -1 }) fails :ease_time
  expect Camera(Settings { merge_delay: -1 }) fails :merge_delay
}

test "jump_height and fall_lead are lengths from 0 to 1e9" {
  (good, bad) = (each(0.0, 1e9), each(-1.0, 2e9, F64.nan()))
  expect Camera(Settings { jump_height: good, fall_lead: good }) succeeds
  expect Camera(Settings { jump_height: bad }) fails :jump_height
  expect Camera(Settings { fall_lead: bad }) fails :fall_lead
}

test "a bad tick is refused" {
  var camera = Camera(Settings {})
  two = players_at([at(0, 0), at(1, 0)])
  expect camera.tick(on_hd(two), -1) fails :negative_time
  expect camera.tick(Scene { ..on_hd(two), width: each(0, 1_000_001) }, 0) fails :bad_screen
  expect camera.tick(Scene { ..on_hd(two), height: 1 }, 0) fails :too_many_players
  expect camera.tick(on_hd([two[0], two[1], two[0]]), 0) fails :repeated_id(2)

  (bad_y, bad_x) = (Vec { x: 0.0, y: each(F64.nan(), -2e9) }, Vec { x: each(-2e9, 2e9), y: 0.0 })
  expect camera.tick(on_hd(players_at([at(0, 0), bad_y])), 0) fails :bad_player(1)
  expect camera.tick(on_hd(players_at([bad_x])), 0) fails :bad_player(0)
}

test "a bad room is refused" {
  var camera = Camera(Settings {})
  bad = each(
    room(0, 0, 0, 9),
    room(0, 0, 9, 0),
    room(0, 9, 9, 0),
    room(-2_000_000_000, 0, 9, 9),
    Bounds { min: at(0, 0), max: Vec { x: 9.0, y: F64.infinity() } },
  )
  expect camera.tick(Scene { ..on_hd([]), rooms: [room(0, 0, 9, 9), bad] }, 0) fails :bad_room(1)
}

test "a bad interest is refused" {
  good = Interest { position: at(0, 0), radius: 0.0, weight: 1.0 }
  bad = each(
    Interest { ..good, position: Vec { x: F64.nan(), y: 0.0 } },
    Interest { ..good, radius: -1.0 },
    Interest { ..good, weight: -0.1 },
    Interest { ..good, weight: 1.1 },
  )
  var camera = Camera(Settings {})
  expect camera.tick(Scene { ..on_hd([]), interests: [good, bad] }, 0) fails :bad_interest(1)
}

test "a bad shake is refused, and one of no length does nothing" {
  var game = Game.empty()
  expect game.camera.shake(each(-1.0, 2e9, F64.infinity(), F64.nan()), 1s.micros()) fails :strength
  expect game.camera.shake(1.0, -1) fails :duration
  game.camera.shake(9.0, 0)
  view = game.step([at(0, 0)])[0]
  expect view.center == view.resting_center
}
