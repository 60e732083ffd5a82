// Checks how the camera follows players who teleport.

import /camera { Camera, View }
import /src/geometry { Bounds, Vec }
import /src/scene { Scene }
import /src/seating { Player }
import /src/settings { Settings }

fn at(x: Int, y: Int) -> Vec { Vec { x: F64(x), y: F64(y) } }

const hall = Bounds { min: at(0, 0), max: at(1920, 1080) }
const cellar = Bounds { min: at(0, 1080), max: at(1920, 2160) }

// A game whose players stay put until they're moved, with the views of each tick so far.
type Game { camera: Camera, rooms: List<Bounds>, players: List<Player>, ticks: List<List<View>> }

// Plays tick 0. The players' ids count from 0.
fn Game.new(starts: [Vec], rooms: [Bounds] = [], settings: Settings = Settings {}) -> Game {
  players = List.filled_by(starts.size, id => Player { id, position: starts[id] })
  var game = Game { camera: Camera(settings), rooms, players, ticks: [] }
  game.tick()
  game
}

fn Game.tick(edit self, elapsed: Duration = 10ms) {
  (players, rooms) = (copy @players, copy @rooms)
  @ticks.push(@camera.tick(Scene { width: 1920, height: 1080, players, rooms }, elapsed.micros()))
  for edit player in @players { player.teleported = false }
}

fn Game.wait(edit self, ticks: Int = 1000) {
  for _ in 0..ticks { @tick() }
}

// These two take effect on the next tick.
fn Game.move(edit self, id: Size, position: Vec, airborne: Bool = false) {
  @players[id] = Player { id, position, airborne }
}

fn Game.teleport(edit self, id: Size, position: Vec, airborne: Bool = false) {
  @players[id] = Player { id, position, airborne, teleported: true }
}

fn is_at(view: View, center: Vec) -> Bool {
  view.resting_center.distance_to(center) < 0.01 and view.zoom.is_near(1.5, 1e-6)
}

// Whether there's just one view on each of these ticks, and it's at the center.
fn are_at(ticks: [List<View>], center: Vec) -> Bool {
  not ticks.is_empty() and ticks.all(views => views.size == 1 and is_at(views[0], center))
}

fn Game.expect_rest(edit self, center: Vec) {
  @wait()
  expect are_at(@ticks.last_items(1), center)
}

test "a view that's shared with someone who didn't teleport eases, with no look-ahead" {
  var game = Game([at(0, 0), at(200, 0)])
  game.teleport(1, at(600, 0))
  game.expect_rest(at(300, 0))
  expect are_at(game.ticks[1..=1], Vec { x: 100.61, y: 0.0 })
  expect game.ticks.all(views => views.size == 1 and views[0].resting_center.x <= 300.0)
}

test "a teleport is never a fidget" {
  var game = Game([at(0, 0)])
  game.teleport(0, at(10, 20))
  game.expect_rest(at(10, 20))
}

test "a teleport is never a jump, and leaves an airborne player in flight" {
  var game = Game([at(0, 0)])
  game.teleport(0, at(0, -200), airborne: true)
  game.expect_rest(at(0, -200))
  game.move(0, at(0, -300), airborne: true)
  game.expect_rest(at(0, -252))
}

test "a player who teleports to the ground has their footing there" {
  var game = Game([at(0, 0)])
  game.move(0, at(0, 500), airborne: true)
  game.tick()
  game.teleport(0, at(0, -900))
  game.tick()
  game.move(0, at(0, -1100), airborne: true)
  game.expect_rest(at(0, -900))
}

test "a teleport leaves no room to come straight back to, not even one that a push had left" {
  var game = Game([at(960, 1000)], [hall, cellar], Settings { ease_time: 0, look_ahead: 0 })
  game.move(0, at(960, 1090))
  game.tick()
  game.teleport(0, at(960, 1090))
  game.tick()
  game.move(0, at(960, 1070))
  game.expect_rest(at(960, 720))
  expect are_at(game.ticks[3..103], at(960, 1430))
}

test "a player who teleports just out of a room counts as in none" {
  var game = Game([at(960, 1070)], [hall])
  game.teleport(0, at(960, 1090))
  game.expect_rest(at(960, 1090))
}

test "the field makes no difference on the tick that a player joins" {
  var plain = Game(each<List<Vec>>([], [at(0, 0)]))
  var flagged = copy plain
  newcomer = Player { id: 7, position: each(at(300, 0), at(5000, 0)) }
  plain.players.push(newcomer)
  flagged.players.push(Player { ..newcomer, teleported: true })
  plain.wait(100)
  flagged.wait(100)
  expect flagged.ticks == plain.ticks
}

test "a player who respawns beside a friend waits for the merge" {
  var game = Game([at(0, 0), at(5000, 0)])
  game.teleport(1, at(100, 0))
  game.wait(50)

  // They still fit after this one, so the wait goes on.
  game.teleport(1, at(200, 0))
  game.expect_rest(at(100, 0))
  expect game.ticks.find_where(views => views.size == 1) == 101
}
