// Checks how the camera follows players who teleport.

import ./helpers { Game, are_at, at, cellar, hall, is_at, room }
import /camera { View }
import /src/geometry { Vec }
import /src/scene { Player }
import /src/settings { Settings }

test "a lone player's view cuts to them, on a tick of any length" {
  var game = Game([at(0, 0)])
  game.teleport(0, at(5000, 300))
  game.tick(each(10ms, 0s, 1us, 1h))
  game.wait()
  expect are_at(game.ticks[1..], at(5000, 300))
}

test "with the field left false, the player drags the view" {
  var game = Game([at(0, 0)])
  game.move(0, at(5000, 300))
  game.tick()
  expect are_at(game.ticks[1..], Vec { x: 4360.0, y: 0.95 })
}

test "a runner's teleport leaves no motion or look-ahead, and centers their dead zone" {
  var game = Game([at(0, 0)])
  for tick in 1..=100 {
    game.move(0, at(5 * tick, 0))
    game.tick()
  }

  game.teleport(0, at(-3000, 0))
  game.tick()
  game.move(0, at(-2976, 48))
  game.wait()
  expect are_at(game.ticks[101..], at(-3000, 0))
}

test "a teleport over a threshold changes rooms at once, and a step back takes a second" {
  var game = Game([at(960, 1070)], [hall, cellar])
  game.teleport(0, at(960, 1090))
  game.tick()
  game.move(0, at(960, 1070))
  game.expect_rest(at(960, 720))
  expect are_at(game.ticks[0..=0], at(960, 720)) and are_at(game.ticks[1..=1], at(960, 1440))
  expect are_at(game.ticks[2..=101], at(960, 1430))
}

test "a teleport into the air cuts, where the same move would have been a jump" {
  (teleported, center) = each((true, at(0, -200)), (false, at(0, 0)))
  var game = Game([at(0, 0)])
  game.players[0] = Player { id: 0, position: at(0, -200), airborne: true, teleported }
  game.wait()
  expect are_at(game.ticks[1..], center)
}

test "a view cuts when both of its players teleport" {
  var game = Game([at(0, 0), at(200, 0)])
  game.teleport(0, at(5000, 0))
  game.teleport(1, at(5200, 0))
  game.wait()
  expect are_at(game.ticks[1..], at(5100, 0))
}

test "its zoom cuts too" {
  var game = Game([at(0, 0), at(200, 0)])
  game.teleport(0, at(0, 0))
  game.teleport(1, at(1296, 0))
  game.wait()
  expect game.ticks[1..].all(views => views[0].center == at(648, 0) and views[0].zoom == 1.25)
}

test "a teleport that splits a view cuts in the new one, and eases in the other" {
  var game = Game([at(0, 0), at(200, 0)])
  game.teleport(1, at(5000, 0))
  game.wait()
  expect game.ticks[1].map(view => (view.players, view.rect.x, view.rect.width, view.rect.height))
    == [([0], 0, 960, 1080), ([1], 960, 960, 1080)]
  expect game.ticks[1..].all(views => is_at(views[1], at(5000, 0)))
  expect is_at(game.ticks[1][0], Vec { x: -219.33, y: 0.0 })
    and is_at(game.ticks[1000][0], at(0, 0))
}

test "a view cuts if the player who didn't teleport leaves on that tick" {
  var game = Game([at(0, 0), at(200, 0)])
  game.teleport(0, at(5000, 0))
  game.players.truncate(1)
  game.wait()
  expect are_at(game.ticks[1..], at(5000, 0))
}

test "a view eases if a newcomer joins it on that tick, whatever their field says" {
  var game = Game([at(0, 0)])
  game.teleport(0, at(100, 0))
  game.players.push(Player { id: 1, position: at(300, 0), teleported: each(false, true) })
  game.expect_rest(at(200, 0))
  expect are_at(game.ticks[1..=1], Vec { x: 0.61, y: 0.0 })
}

test "a shake carries on through a teleport" {
  var game = Game([at(0, 0)])
  game.camera.shake(12.0, 400ms.micros())
  var unmoved = copy game
  game.wait(4)
  game.teleport(0, at(5000, 300))
  game.wait(46)
  unmoved.wait(50)
  expect are_at(game.ticks[5..], at(5000, 300)) and shake_of(game.ticks[5][0]) != at(0, 0)
  for tick, views in game.ticks {
    expect shake_of(views[0]).distance_to(shake_of(unmoved.ticks[tick][0])) < 1e-9
  }
}

fn shake_of(view: View) -> Vec { view.center.minus(view.resting_center) }

test "a view that's shared with someone who didn't teleport eases, with no look-ahead" {
  var game = Game([at(0, 0), at(200, 0)])
  game.teleport(1, at(600, 0))
  game.expect_rest(at(300, 0))
  expect are_at(game.ticks[1..=1], Vec { x: 100.61, y: 0.0 })
  expect game.ticks.all(views => views.size == 1 and views[0].resting_center.x <= 300.0)
}

test "a teleport is never a fidget" {
  var game = Game([at(0, 0)])
  game.teleport(0, at(10, 20))
  game.expect_rest(at(10, 20))
}

test "a teleport is never a jump, and leaves an airborne player in flight" {
  var game = Game([at(0, 0)])
  game.teleport(0, at(0, -200), airborne: true)
  game.expect_rest(at(0, -200))
  game.move(0, at(0, -300), airborne: true)
  game.expect_rest(at(0, -252))
}

test "a player who teleports to the ground has their footing there" {
  var game = Game([at(0, 0)])
  game.move(0, at(0, 500), airborne: true)
  game.tick()
  game.teleport(0, at(0, -900))
  game.tick()
  game.move(0, at(0, -1100), airborne: true)
  game.expect_rest(at(0, -900))
}

test "a teleport leaves no room to come straight back to, not even one that a push had left" {
  var game = Game([at(960, 1000)], [hall, cellar], Settings { ease_time: 0, look_ahead: 0 })
  game.move(0, at(960, 1090))
  game.tick()
  game.teleport(0, at(960, 1090))
  game.tick()
  game.move(0, at(960, 1070))
  game.expect_rest(at(960, 720))
  expect are_at(game.ticks[3..103], at(960, 1430))
}

test "a player who teleports just out of a room counts as in none" {
  var game = Game([at(960, 1070)], [hall])
  game.teleport(0, at(960, 1090))
  game.expect_rest(at(960, 1090))
}

test "the field makes no difference on the tick that a player joins" {
  var plain = Game(each<List<Vec>>([], [at(0, 0)]))
  var flagged = copy plain
  newcomer = Player { id: 7, position: each(at(300, 0), at(5000, 0)) }
  plain.players.push(newcomer)
  flagged.players.push(Player { ..newcomer, teleported: true })
  plain.wait(100)
  flagged.wait(100)
  expect flagged.ticks == plain.ticks
}

test "a player who respawns beside a friend waits for the merge" {
  var game = Game([at(0, 0), at(5000, 0)])
  game.teleport(1, at(100, 0))
  game.wait(50)

  // They still fit after this one, so the wait goes on.
  game.teleport(1, at(200, 0))
  game.expect_rest(at(100, 0))
  expect game.ticks.find_where(views => views.size == 1) == 101
}

// The lift is too small to fill the view, and so is centered. It rises off the place that the
// player teleported to.
test "a player who teleports within a lift, or into one, keeps it as it rises" {
  lift = room(800, 400, 1200, 800)
  var game = Game([each(at(900, 800), at(700, 800))], [hall, lift], Settings { ease_time: 0 })
  game.wait(98)
  game.teleport(0, at(1100, 800))
  game.tick()
  game.rooms[1] = room(800, 390, 1200, 790)
  game.move(0, at(1100, 790))
  game.tick()
  expect are_at(game.ticks[99..=99], at(1000, 600)) and are_at(game.ticks[100..], at(1000, 590))
}
