import ./src/seating { Player }

const frame_time = 20ms

fn at(x: F64, y: F64) -> Vec { Vec { x, y } }

// Players whose ids count from 0.
fn players_at(positions: [Vec]) -> List<Player> {
  List.filled_by(positions.size, id => Player { id, position: positions[id] })
}

fn on_hd(players: [Player]) -> Scene { Scene { width: 1920, height: 1080, players } }

fn Camera.step(edit self, positions: [Vec]) -> List<View> {
  @tick(on_hd(players_at(positions)), frame_time)
}

test "a lone player is in the middle of the screen, at the closest zoom" {
  var camera = Camera(Settings {})
  rect = Rect { x: 0, y: 0, width: 1920, height: 1080 }
  expect camera.step([at(7.0, 9.0)])
    == [View { rect, center: at(7.0, 9.0), zoom: 1.5, players: [0] }]
}

test "a view zooms out just enough to keep the margin" {
  var camera = Camera(Settings {})
  [view] = camera.step([at(0.0, 0.0), at(1296.0, 0.0)]) else panic("one view holds both")
  expect view.center == at(648.0, 0.0) and view.zoom == 1.25
}

test "players who are far apart get a view each" {
  var camera = Camera(Settings {})
  views = camera.step([at(0.0, 0.0), at(5000.0, 0.0), at(100.0, 0.0)])
  expect views.map(view => view.players) == [[0, 2], [1]]
  expect views.map(view => view.center) == [at(50.0, 0.0), at(5000.0, 0.0)]
}

test "with nobody playing, one view stays where it was" {
  var camera = Camera(Settings {})
  _ = camera.step([at(7.0, 9.0), at(5000.0, 0.0)])
  expect camera.step([]).map(view => (view.rect.width, view.center)) == [(1920, at(7.0, 9.0))]
}

test "settings that are out of range are refused" {
  expect Camera(Settings { min_zoom: each(0.0, F64.nan()) }) fails :min_zoom
  expect Camera(Settings { max_zoom: each(0.5, F64.infinity()) }) fails :max_zoom
  expect Camera(Settings { margin: -1.0 }) fails :margin
  expect Camera(Settings { merge_delay: -1us }) fails :merge_delay
}

test "a bad tick is refused" {
  var camera = Camera(Settings {})
  two = players_at([at(0.0, 0.0), at(1.0, 0.0)])
  expect camera.tick(on_hd(two), -1us) fails :negative_time
  expect camera.tick(Scene { ..on_hd(two), width: each(0, 1_000_001) }, 0s) fails :bad_screen
  expect camera.tick(Scene { ..on_hd(two), height: 1 }, 0s) fails :too_many_players
  expect camera.tick(on_hd([two[0], two[1], two[0]]), 0s) fails :repeated_id(2)
  expect camera.step([at(0.0, 0.0), at(0.0, each(F64.nan(), -2e9))]) fails :bad_player(1)
}
