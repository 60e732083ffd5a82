// Checks how a view moves toward its aim.

import ./helpers { Game, at, exact, pixel_of }
import /src/settings { Settings }

test "a pan starts gently, never overshoots, and is nearly over after the ease time" {
  var game = Game.empty(exact)
  _ = game.step([at(0, 0)])
  var path = List<F64>()
  for _ in 0..200 { path.push(game.step([at(300, 0)])[0].center.x) }
  expect 0.0 < path[0] < path[1] - path[0]
  expect path.is_sorted_by(x => x) and path[199].is_near(300.0, 1e-6)
  expect 270.0 < path[24] < 276.0
}

test "the frame rate doesn't change a pan" {
  var slow = Game.empty(exact), fast = Game.empty(exact)
  _ = slow.step([at(0, 0)])
  _ = fast.step([at(0, 0)])
  x = slow.step([at(300, 0)], 200ms)[0].center.x
  expect fast.hold([at(300, 0)], 200ms)[0].center.x.is_near(x, 1e-9)
}

test "with no ease time, the view jumps" {
  var game = Game.empty(Settings { ..exact, ease_time: 0 })
  _ = game.step([at(0, 0)])
  expect game.step([at(300, 0)])[0].center == at(300, 0)
}

test "a player who outruns the easing stays at the view's edge" {
  var game = Game.empty()
  _ = game.step([at(0, 0)])
  expect pixel_of(game.step([at(1_000_000, 0)])[0], at(1_000_000, 0)).x.is_near(1920.0, 1e-6)
}

test "after an unmarked teleport, the view eases in from its edge and not from where it was" {
  var game = Game.empty(exact)
  _ = game.step([at(0, 0)])
  expect game.hold([at(1_000_000, 0)], 1s)[0].center.x.is_near(1e6, 5.0)
}

test "a tick of no time leaves the view where it is" {
  var game = Game.empty()
  first = game.step([at(0, 0)])
  expect game.step([at(100, 0)], 0s) == first
}
