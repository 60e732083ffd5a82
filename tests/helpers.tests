// What the tests share: places, ways to read a view, and a game to play.

import /camera { Camera, View }
import /src/geometry { Bounds, Vec }
import /src/scene { Interest, Player, Scene }
import /src/settings { Settings }

pub fn at(x: Int, y: Int = 0) -> Vec { Vec { x: F64(x), y: F64(y) } }

pub fn room(left: Int, top: Int, right: Int, bottom: Int) -> Bounds {
  Bounds { min: at(left, top), max: at(right, bottom) }
}

pub const hall = room(0, 0, 1920, 1080)
pub const cellar = room(0, 1080, 1920, 2160)

// Follows the players' exact positions, so that a test can tell where a view should be.
pub const exact = Settings { dead_zone: at(0, 0), look_ahead: 0 }

// Players whose ids count from 0.
pub fn players_at(positions: [Vec]) -> List<Player> {
  List.filled_by(positions.size, id => Player { id, position: positions[id] })
}

// Whether the view has this resting center, to a hundredth of a unit, and this zoom.
pub fn is_at(view: View, center: Vec, zoom: F64 = 1.5) -> Bool {
  view.resting_center.distance_to(center) < 0.01 and view.zoom.is_near(zoom, 1e-6)
}

// Whether there's just one view on each of these ticks, and it's at the center.
pub fn are_at(ticks: [List<View>], center: Vec) -> Bool {
  not ticks.is_empty() and ticks.all(views => views.size == 1 and is_at(views[0], center))
}

// The part of the world that a game would draw.
pub fn seen(view: View) -> Bounds {
  half = at(view.rect.width, view.rect.height).times(0.5 / view.zoom)
  Bounds { min: view.center.minus(half), max: view.center.plus(half) }
}

pub fn is_inside(view: View, outline: Bounds) -> Bool { outline.padded(1e-6).has_all(seen(view)) }

// Where on the screen a game would draw the point.
pub fn pixel_of(view: View, point: Vec) -> Vec {
  middle = at(2 * view.rect.x + view.rect.width, 2 * view.rect.y + view.rect.height).times(0.5)
  middle.plus(point.minus(view.center).times(view.zoom))
}

// A game whose players stay put until they're moved, with the views of each tick so far.
pub data Game {
  camera: Camera,
  width: Int = 1920,
  height: Int = 1080,
  players: List<Player> = [],
  rooms: List<Bounds> = [],
  interests: List<Interest> = [],
  ticks: List<List<View>> = [],
}

// A game that has no players, and hasn't had a tick.
pub fn Game.empty(settings: Settings = Settings {}, rooms: [Bounds] = []) -> Game {
  Game { camera: Camera(settings), rooms }
}

// Plays tick 0, with a player at each start.
pub fn Game.new(starts: [Vec], rooms: [Bounds] = [], settings: Settings = Settings {}) -> Game {
  var game = Game { camera: Camera(settings), players: players_at(starts), rooms }
  game.tick()
  game
}

pub fn Game.tick(edit self, elapsed: Duration = 10ms) {
  (players, rooms, interests) = (copy @players, copy @rooms, copy @interests)
  scene = Scene { width: @width, height: @height, players, rooms, interests }
  @ticks.push(@camera.tick(scene, elapsed.micros()))
  for edit player in @players { player.teleported = false }
}

pub fn Game.wait(edit self, ticks: Int = 1000) {
  for _ in 0..ticks { @tick() }
}

// These three take effect on the next tick. A player with the next id joins the game.
pub fn Game.put(edit self, player: Player) {
  if player.id == @players.size { @players.push(player) } else { @players[player.id] = player }
}

pub fn Game.move(edit self, id: Size, position: Vec, airborne: Bool = false) {
  @put(Player { id, position, airborne })
}

pub fn Game.teleport(edit self, id: Size, position: Vec, airborne: Bool = false) {
  @put(Player { id, position, airborne, teleported: true })
}

// These two move player 0, on the ground or in the air, and play a tick.
pub fn Game.stand(edit self, position: Vec, elapsed: Duration = 10ms) {
  @move(0, position)
  @tick(elapsed)
}

pub fn Game.hang(edit self, position: Vec, elapsed: Duration = 10ms) {
  @move(0, position, airborne: true)
  @tick(elapsed)
}

pub const frame_time = 20ms

// These two put all the players in place, play frames of 20 ms, and return the last one's views.
pub fn Game.step(edit self, positions: [Vec], elapsed: Duration = frame_time) -> List<View> {
  @players = players_at(positions)
  @tick(elapsed)
  @views()
}

pub fn Game.hold(edit self, positions: [Vec], time: Duration = 20s) -> List<View> {
  for _ in 1..time.micros() / frame_time.micros() { _ = @step(positions) }
  @step(positions)
}

// The views of the latest tick, and the first of those.
pub fn Game.views(self) -> List<View> { @ticks[@ticks.size - 1] }
pub fn Game.view(self) -> View { @views()[0] }

// The first view of each tick, which is player 0's.
pub fn Game.first_views(self) -> List<View> { @ticks.map(views => views[0]) }

// Where on the screen each player is drawn, in their own view.
pub fn Game.pixels(self) -> List<Vec> {
  views = @views()
  @players.map(player => {
    view = views.first_where(each => each.players.has(player.id)) else panic("each has a view")
    pixel_of(view, player.position)
  })
}

// Plays up to the tick of a merge, and returns the farthest that it moves anyone on the screen.
pub fn Game.leap_at_merge(edit self) -> F64 {
  count = @views().size
  for _ in 0..1000 {
    before = @pixels()
    @tick()
    if @views().size < count {
      after = @pixels()
      return @players.map(player => after[player.id].distance_to(before[player.id])).max() else 0.0
    }
  }

  panic("the views never merged")
}

// Waits for ten seconds, and expects there to be one view, with this center and zoom.
pub fn Game.expect_rest(edit self, center: Vec, zoom: F64 = 1.5) {
  @wait()
  expect @views().size == 1 and is_at(@view(), center, zoom)
}
