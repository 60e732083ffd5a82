// Checks what the players see as views split, line up and merge, and as their panes change.

import ./helpers { Game, at, exact, is_at, pixel_of, room }
import /camera { View }
import /src/geometry { Vec }
import /src/settings { Settings }
import /src/tiling { Rect }

test "players who are far apart get a view each" {
  var game = Game.empty()
  views = game.step([at(0, 0), at(5000, 0), at(100, 0)])
  expect views.map(view => view.players) == [[0, 2], [1]]
  expect views.map(view => view.center) == [at(50, 0), at(5000, 0)]
}

const directions = [at(1, 0), at(0, 1), Vec { x: 0.8, y: -0.6 }]

// Walks two players along a line, from one distance apart to another. Returns the farthest that
// either moved on the screen in one tick, and the last views.
fn Game.walk(edit self, direction: Vec, from: F64, to: F64) -> (F64, List<View>) {
  var views = List<View>(), drawn = List<Vec>(), largest_step = 0.0
  for tick in 0..=500 {
    half = direction.times((from + (to - from) * F64(tick) / 500.0) / 2.0)
    positions = [half.times(-1.0), half]
    views = @step(positions)
    now = @pixels()
    for id, pixel in drawn { largest_step = max(largest_step, pixel.distance_to(now[id])) }
    drawn = now
  }

  (largest_step, views)
}

test "nobody jumps on the screen when it splits" {
  var game = Game.empty()
  (largest_step, views) = game.walk(each(directions), 0.0, 3000.0)
  expect views.size == 2 and largest_step < 40.0
}

test "nobody jumps on the screen when it merges" {
  var game = Game.empty()
  (largest_step, views) = game.walk(each(directions), 3000.0, 0.0)
  expect views.size == 1 and largest_step < 40.0
}

test "during a long wait, views stay on their own players until the merge is near" {
  var game = Game.empty(Settings { ..exact, merge_delay: 60s.micros() })
  _ = game.step([at(0, 0), at(5000, 0)])
  views = game.hold([at(0, 0), at(200, 0)])
  expect views[0].center.x == 0.0 and views[1].center.x.is_near(200.0, 1e-6)
}

// How many pixels apart two views draw the same point.
fn misalignment(a: View, b: View, point: Vec) -> F64 {
  pixel_of(a, point).distance_to(pixel_of(b, point))
}

test "two views line up for their merge while a third stays on its player" {
  var game = Game.empty(exact)
  _ = game.step([at(0, 0), at(9000, 100), at(9000, 1900)])
  views = game.hold([at(0, 0), at(9000, 900), at(9000, 1100)], 1s)
  expect views.size == 3 and views[0].center == at(0, 0)
  expect misalignment(views[1], views[2], at(9000, 1000)) < 5.0
}

test "views line up for a merge in a room that's too small for them" {
  var game = Game.empty(exact)
  _ = game.step([at(0, 0), at(5000, 0)])
  game.rooms = [room(0, -100, 400, 100)]
  views = game.hold([at(100, 0), at(300, 0)], 1s)
  expect views.size == 2 and misalignment(views[0], views[1], at(200, 0)) < 5.0
}

test "views whose players have changed sides stay on them, and only match the merged zoom" {
  var game = Game.empty(exact)
  _ = game.step([at(0, 0), at(5000, 0)])
  positions = [at(1296, 0), at(0, 0)]
  views = game.hold(positions, 1s)
  expect views.size == 2
  for id, view in views {
    expect view.center.distance_to(positions[id]) < 5.0 and view.zoom.is_near(1.25, 0.01)
  }
}

test "views that merge before they've lined up meet halfway" {
  var game = Game.empty(Settings { ..exact, max_zoom: 1.0, merge_delay: 0 })
  _ = game.step([at(0, 0), at(1800, 0)])
  views = game.step([at(400, 0), at(1300, 0)], 0s)
  expect views.map(view => view.center) == [at(900, 0)]
}

test "a view whose pane moves off its player cuts to them" {
  var game = Game.empty(exact)
  _ = game.step([at(0, 0), at(5000, 0)])
  views = game.step([at(0, 0), at(5000, 0), at(-5000, 0)])
  expect views[0].rect.x == 640 and views[0].center == at(0, 0)
}

test "a new screen size keeps each view's center" {
  var game = Game.empty()
  positions = [at(0, 0), at(5000, 0)]
  _ = game.hold(positions, 1s)
  (game.width, game.height) = (1600, 900)
  views = game.step(positions)
  expect views.map(view => (view.rect.width, view.center.x)) == [(800, 0.0), (800, 5000.0)]
}

// The left and right halves of a screen.
fn halves(width: Int, height: Int) -> List<Rect> {
  [0, width / 2][..].map(x => Rect { x, y: 0, width: width / 2, height })
}

test "a newcomer who crowds a view may stay with one of its players, and split off the other" {
  var game = Game([at(0), at(1500)])
  game.expect_rest(at(750), 1920.0 / 1740.0)

  game.move(2, at(1800))
  game.tick()
  expect game.views().map(view => view.rect) == halves(1920, 1080)
  expect game.views().map(view => view.players) == [[0], [1, 2]]

  game.wait()
  [left, right] = game.views() else panic("there are still two views")
  expect is_at(left, at(0)) and is_at(right, at(1650))
}

test "views that a smaller screen splits don't cut, and start with their players at its edges" {
  var game = Game([at(0), at(1600)])
  game.expect_rest(at(800), 1920.0 / 1840.0)

  (game.width, game.height) = (1280, 720)
  game.tick()
  expect game.views().map(view => view.rect) == halves(1280, 720)
  expect game.pixels()[0].x.is_near(0.0, 0.01) and game.pixels()[1].x.is_near(1280.0, 0.01)

  game.wait()
  [left, right] = game.views() else panic("there are still two views")
  expect is_at(left, at(0)) and is_at(right, at(1600))
}
