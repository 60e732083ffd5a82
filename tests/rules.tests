// Plays generated games, and checks the rules in NOTES.md after each tick. The checks work from the
// scenes and the views alone, and share no logic with the camera.

import random
import ./edges { expect_inside_rooms }
import /camera { Camera, View }
import /src/geometry { Bounds, Vec }
import /src/scene { Interest, Player, Scene }
import /src/settings { Settings }
import /src/tiling { Rect }

type Id = Int where 0 <= it < 5
type Length = Int where 0 <= it <= 400

table Screen | width: Int | height: Int {
  hd         | 1920       | 1080
  portrait   | 607        | 1081
  small      | 960        | 540
  tiny       | 7          | 5
}

type Step =
  | place(Id, i8, i8)
  | leap(Id, i8, i8)
  | land(Id)
  | teleport(Id, i8, i8, Bool)
  | gather(Id, Id)
  | leave(Id)
  | wait(Length)
  | resize(Screen)
  | shake(u16, Length)
  | bad_tick

type Frame {
  time: Duration,
  screen: Screen,
  players: List<Player>,
  // The same players, at their shadows.
  shadows: List<Player>,
  views: List<View>,
}

type Game {
  settings: Settings,
  // Every position is moved by this, and scaled by `unit`.
  origin: F64,
  unit: F64,
  camera: Camera,
  // This one gets no shakes and no bad ticks.
  calm: Camera,
  // This one gets the players by rising id.
  orderly: Camera,
  screen: Screen = :hd,
  players: List<Player> = [],
  rooms: List<Bounds> = [],
  past: List<Frame> = [],
}

fn Game.new(settings: Settings, origin: F64, unit: F64) -> Game {
  camera = Camera(settings)
  var game = Game { settings, origin, unit, camera, calm: camera, orderly: camera }
  game.rooms = [game.room(-128, -30, 0, 30), game.room(0, -9, 9, 99), game.room(0, -128, 127, 9)]
  game
}

fn Game.at(self, x: Int, y: Int) -> Vec {
  Vec { x: @origin + F64(x) * @unit, y: F64(y) * @unit - @origin }
}

fn Game.room(self, left: Int, top: Int, right: Int, bottom: Int) -> Bounds {
  Bounds { min: @at(left, top), max: @at(right, bottom) }
}

fn Game.put(edit self, id: Id, position: Vec, airborne: Bool = false) {
  @players.retain(player => player.id != id)
  @players.push(Player { id, position, airborne })
}

fn Game.teleport(edit self, id: Id, position: Vec, airborne: Bool) {
  @players.retain(player => player.id != id)
  @players.push(Player { id, position, airborne, teleported: true })
}

// Moves a player through the air by eighths of a unit, or has them join there.
fn Game.leap(edit self, id: Id, x: Int, y: Int) {
  from = position_of(@players, id) else @at(0, 0)
  to = from.plus(Vec { x: F64(x), y: F64(y) }.times(@unit / 8.0))
  if to.is_in_world() { @put(id, to, airborne: true) }
}

// The shadow that NOTES.md calls for. It's found by looking back for the player's footing.
fn Game.shadow_of(self, player: Player) -> Player {
  var heights = List<F64>(), then = player, tick = @past.size
  while then.airborne {
    if then.teleported { return player }

    heights.push(then.position.y)
    tick -= 1
    then = @past.get(tick)?.players.first_where(each => each.id == player.id) else return player
  }

  footing = then.position.y
  is_jump =
    heights.all(y => footing - y <= @settings.jump_height and y - footing <= @settings.dead_zone.y)
  if is_jump {
    Player { ..player, position: Vec { x: player.position.x, y: footing } }
  } else {
    player
  }
}

fn Game.play(edit self, step: Step) {
  match step {
    :place(id, x, y) => @put(id, @at(x, y))
    :leap(id, x, y) => @leap(id, x, y)
    :land(id) => if position_of(@players, id) is some(there) { @put(id, there) }
    :teleport(id, x, y, airborne) => @teleport(id, @at(x, y), airborne)
    :gather(id, other) => if position_of(@players, other) is some(there) { @put(id, there) }
    :leave(id) => @players.retain(player => player.id != id)
    :wait(ms) => for _ in 0..3 { @tick(ms * 1ms) }
    :resize(screen) => @screen = screen
    :shake(strength, ms) => {
      @camera.shake(F64(strength), ms * 1000)
      @orderly.shake(F64(strength), ms * 1000)
    }
    :bad_tick => {
      lost = Player { id: 0, position: Vec { x: F64.nan(), y: 0.0 } }
      expect @camera.tick(
        Scene { width: 9, height: 9, players: [lost] },
        1s.micros(),
      ) fails :bad_player(0)
    }
  }

  @tick(16ms)
}

fn Game.interest(self) -> Interest {
  Interest { position: @at(20, 20), radius: 90.0 * @unit, weight: 0.7 }
}

fn Game.tick(edit self, elapsed: Duration) {
  rooms = copy @rooms
  interests = [@interest()]
  players = copy @players
  scene = Scene { width: @screen.width, height: @screen.height, players, rooms, interests }
  views = @camera.tick(scene, elapsed.micros())
  expect views.map(view => View { ..view, center: view.resting_center })
    == @calm.tick(scene, elapsed.micros())

  by_id = players.sorted_by(player => player.id)
  expect views.map(view => View { ..view, players: view.players.sorted() })
    == @orderly.tick(Scene { ..scene, players: by_id }, elapsed.micros())
  for view in views {
    expect view.players == players.map(player => player.id).filter(id => view.players.has(id))
  }

  time = (@past.last()?.time else 0s) + elapsed
  shadows = players.map(player => @shadow_of(player))
  frame = Frame { time, screen: @screen, players, shadows, views }
  expect_exact_cover(frame)
  expect_everyone_seen(frame, @settings)
  @past.push(frame)
  expect_merges_waited(@past, @settings)
  expect_splits_needed(@past, @settings)
  expect_panes_settled(@camera, scene, views)
  for edit player in @players { player.teleported = false }
}

// No layout lasts for just one frame, to be replaced though nothing has moved and no time has
// passed.
fn expect_panes_settled(take camera: Camera, scene: Scene, views: [View]) {
  expect camera.tick(scene, 0).map(view => (view.rect, view.players))
    == views.map(view => (view.rect, view.players))
}

fn position_of(players: [Player], id: Int) -> Vec? {
  players.first_where(player => player.id == id)?.position
}

fn expect_exact_cover(frame: Frame) {
  rects = frame.views.map(view => view.rect)
  expect rects.sum(rect => rect.width * rect.height) == frame.screen.width * frame.screen.height
  for index, a in rects {
    expect a.x + a.width <= frame.screen.width and a.y + a.height <= frame.screen.height
    for b in rects[..index] {
      expect max(a.x, b.x) >= min(a.x + a.width, b.x + b.width)
        or max(a.y, b.y) >= min(a.y + a.height, b.y + b.height)
    }
  }
}

fn expect_everyone_seen(frame: Frame, settings: Settings) {
  ids = frame.players.map(player => player.id)
  expect frame.views.flat_map(view => view.players).sorted() == ids.sorted()
  expect frame.views.size == 1 or frame.views.all(view => not view.players.is_empty())
  for view in frame.views {
    expect settings.min_zoom <= view.zoom <= settings.max_zoom
    for player in frame.players.filter(each => view.players.has(each.id)) {
      expect (player.position.x - view.center.x).abs() * view.zoom
        <= F64(view.rect.width) / 2.0 + 0.01
      expect (player.position.y - view.center.y).abs() * view.zoom
        <= F64(view.rect.height) / 2.0 + 0.01
    }
  }
}

fn Frame.view_of(self, id: Int) -> Int? { @views.find_where(view => view.players.has(id)) }

// Whether players this far apart leave room for their margins, which take at most half of it.
fn leaves_margins(distance: F64, pixels: F64, settings: Settings) -> Bool {
  margins = min(2.0 * settings.margin * settings.min_zoom, pixels / 2.0)
  distance.abs() * settings.min_zoom + margins <= pixels + 1e-6
}

// Their shadows fit in this many pixels with the margins, and their real positions fit without.
fn Frame.fit(self, a: Int, b: Int, pixels: Vec, settings: Settings) -> Bool {
  are_within(@shadows, a, b, pixels, settings)
    and are_within(@players, a, b, pixels, Settings { ..settings, margin: 0.0 })
}

fn are_within(players: [Player], a: Int, b: Int, pixels: Vec, settings: Settings) -> Bool {
  first = position_of(players, a) else return false
  second = position_of(players, b) else return false
  leaves_margins(first.x - second.x, pixels.x, settings)
    and leaves_margins(first.y - second.y, pixels.y, settings)
}

// They fit in nine tenths of the pane, and of this frame's screen.
fn Frame.fit_together(self, a: Int, b: Int, pane: Rect, settings: Settings) -> Bool {
  pixels = Vec { x: F64(min(@screen.width, pane.width)), y: F64(min(@screen.height, pane.height)) }
  @fit(a, b, pixels.times(0.9), settings)
}

// All the players of a view that has just merged fit together in every frame back to the delay.
fn expect_merges_waited(past: [Frame], settings: Settings) {
  if past.size < 2 { return }

  now = past[past.size - 1]
  before = past[past.size - 2]
  for view in now.views {
    stayed = view.players.filter(id => before.view_of(id) is not none)
    if stayed.all(id => before.view_of(id) == before.view_of(stayed[0])) { continue }

    last_miss = past.find_last_where(frame => {
      stayed.any(a => stayed.any(b => not frame.fit_together(a, b, view.rect, settings)))
    })

    since = if last_miss is some(index) { index + 1 } else { 0 }
    expect since < past.size and now.time - past[since].time >= settings.merge_delay * 1us
  }
}

// While the screen and the players stay the same, a view is only added if one had got too crowded.
fn expect_splits_needed(past: [Frame], settings: Settings) {
  if past.size < 2 { return }

  now = past[past.size - 1]
  before = past[past.size - 2]
  is_same_game = now.screen == before.screen
    and now.players.size == before.players.size
    and now.players.all(player => before.view_of(player.id) is not none)
  if is_same_game and now.views.size > before.views.size {
    expect before.views.any(view => is_crowded(view, now, settings))
  }
}

fn is_crowded(view: View, now: Frame, settings: Settings) -> Bool {
  // This is a hair smaller than the pane, since rounding may decide an exact fit either way.
  pixels = Vec { x: F64(view.rect.width) - 0.01, y: F64(view.rect.height) - 0.01 }
  view.players.any(a => view.players.any(b => not now.fit(a, b, pixels, settings)))
}

// Lets each player settle, each merge happen and each view stop, and then checks where they rest.
fn Game.rest(edit self) {
  for _ in 0..=@players.size {
    @tick(max((@settings.ease_time * 10 + @settings.merge_delay) * 1us, 1s))
  }

  now = @past[@past.size - 1]
  for view in now.views {
    if view.players.is_empty() { continue }

    positions = view.players.filter_map(id => position_of(@players, id))
    shadows = view.players.filter_map(id => position_of(now.shadows, id))
    expect_inside_rooms(view, positions, shadows, @rooms, @settings)
  }
}

// Has each player of a game that's at rest jump on the spot, as high as their picture has room for.
fn Game.expect_steady_jumps(self) {
  resting = @past[@past.size - 1].views
  interests = [@interest()]
  for view in resting {
    top = view.resting_center.y - F64(view.rect.height) / 2.0 / view.zoom
    for player in @players.filter(each => view.players.has(each.id) and not each.airborne) {
      height = min(player.position.y - top - @settings.margin / 2.0, @settings.jump_height) - 1e-6
      if height <= 0.0 { continue }

      var camera = copy @camera
      for share in [0.5, 1.0, 1.0, 0.5, 0.0, 0.0] {
        position = player.position.minus(Vec { x: 0.0, y: height * share })
        jumper = Player { ..player, position, airborne: share > 0.0 }
        players = @players.map(each => if each.id == player.id { jumper } else { each })
        scene = Scene {
          width: @screen.width,
          height: @screen.height,
          players,
          rooms: @rooms,
          interests,
        }

        expect_unmoved(camera.tick(scene, 199ms.micros()), resting)
      }
    }
  }
}

fn expect_unmoved(views: [View], resting: [View]) {
  expect views.map(view => (view.rect, view.players))
    == resting.map(view => (view.rect, view.players))
  for index, view in views {
    expect view.resting_center.distance_to(resting[index].resting_center) < 0.001
    expect view.zoom.is_near(resting[index].zoom, 1e-6)
  }
}

// Has one player teleport as any others leave, and then stand still. From that tick on, their view
// rests just where a new camera's would.
fn Game.expect_rest_after_teleport(take self, id: Id, position: Vec, airborne: Bool) {
  if position_of(@players, id) is none { @play(:place(id, 0, 0)) }
  @players = []
  @teleport(id, position, airborne)

  (players, rooms, interests) = (copy @players, copy @rooms, [@interest()])
  scene = Scene { width: @screen.width, height: @screen.height, players, rooms, interests }
  var new_camera = Camera(@settings)
  [due] = new_camera.tick(scene, 0) else panic("a lone player has one view")
  for elapsed in [0s, 1us, 16ms, 500ms, 500ms, 1h] {
    @tick(elapsed)
    expect @past[@past.size - 1].views.map(view => (view.resting_center, view.zoom))
      == [(due.resting_center, due.zoom)]
  }
}

fn Game.play_all(edit self, steps: [Step]) {
  for id in 0..5 { @put(id, @at(id * 60 - 120, id % 2 * 90)) }
  for step in steps { @play(step) }
  for id in 0..4 {
    @expect_rest_after_teleport(id, @at(id * 9 - 9, id * 9 - 18), id == 2)
  }

  @rest()

  // Whatever happened, players who stand together end up in one view.
  middle = @at(0, 0)
  for edit player in @players { player = Player { id: player.id, position: middle } }
  @tick(0s)
  @tick(@settings.merge_delay * 1us)
  expect @past[@past.size - 1].views.size == 1
}

test "the rules hold in an ordinary game" (steps: List<Step>) {
  var game = Game(Settings {}, 0.0, 20.0)
  game.play_all(steps)
}

test "the rules hold with no easing, margin or delay" (steps: List<Step>) {
  var game = Game(Settings { margin: 0.0, ease_time: 0, merge_delay: 0 }, 0.0, 20.0)
  game.play_all(steps)
}

test "the rules hold at the closest zoom, at the edge of the world" (steps: List<Step>) {
  var game =
    Game(Settings { min_zoom: 9000.0, max_zoom: 10_000.0, margin: 0.01 }, 999_999_999.0, 0.002)
  game.play_all(steps)
}

test "the rules hold with the largest settings" (steps: List<Step>) {
  far = Vec { x: 1e9, y: 1e9 }
  settings = Settings {
    min_zoom: 0.001,
    max_zoom: 10_000.0,
    margin: each(0.0, 1e9),
    dead_zone: far.times(each(0.0, 1.0)),
    look_ahead: 1_000_000h.micros(),
    max_lead: far,
    ease_time: each(1, 1_000_000h.micros()),
    jump_height: 1e9,
    fall_lead: 1e9,
  }

  var game = Game(settings, 0.0, 20_000.0)
  game.play_all(steps)
}

// They stay near enough for several merges to be under way at once.
test "the rules hold while players wander in and out of reach" (seed: u32) {
  var game = Game(Settings {}, 0.0, 50.0), rng = random.new(seed)
  count = each(3, 4, 5)
  for _ in 0..100 {
    game.put(rng.below(count), game.at(rng.below(36), rng.below(20)))
    game.tick(rng.below(700) * 1ms)
  }
}

test "the rules hold while players jump in and out of reach" (seed: u32) {
  var game = Game(Settings { jump_height: 600.0 }, 0.0, 50.0), rng = random.new(seed)
  count = each(2, 3, 4)
  for _ in 0..100 {
    id = rng.below(count)
    if rng.below(3) == 0 {
      game.put(id, game.at(rng.below(20), rng.below(20)))
    } else {
      game.leap(id, rng.below(21) - 10, rng.below(90) - 80)
    }

    game.tick(rng.below(700) * 1ms)
  }
}

// They run, jump and fall near the rooms' thresholds first, and often teleport only a little way.
test "a lone player who teleports and stands still has a view at rest from that tick" (seed: u32) {
  var game = Game(Settings { margin: each(0.0, 120.0) }, 0.0, 10.0), rng = random.new(seed)
  game.screen = each(Screen.hd, :small)
  spread = [3, 30, 127][rng.below(3)]
  for _ in 0..30 {
    (x, y) = (rng.below(2 * spread + 1) - spread, rng.below(2 * spread + 1) - spread)
    game.play(match rng.below(6) {
      0 | 1 => :place(0, i8(x), i8(y))
      2 => :land(0)
      3 => :shake(40, 300)
      else => :leap(0, i8(x), i8(y))
    })

    game.expect_rest_after_teleport(0, game.at(y, x), rng.below(2) == 0)
  }
}

type Side = Int where 1 <= it <= 12
type Offset = Int where -6 <= it <= 6
type Moves = List<(Id, Offset, Offset)> where it.size <= 12

// Players mill about where four rooms meet, and may also be in a fifth that overlaps them.
test "views rest inside rooms of any size" (sides: [Side; 8], fifth: [Offset; 2], moves: Moves) {
  settings = each(Settings {}, Settings { margin: 40.0, dead_zone: Vec { x: 0.0, y: 0.0 } })
  var game = Game(settings, 0.0, 150.0)
  game.screen = each(Screen.hd, :portrait)
  game.rooms = [
    game.room(-sides[0], -sides[1], 0, 0),
    game.room(0, -sides[2], sides[3], 0),
    game.room(-sides[4], 0, 0, sides[5]),
    game.room(0, 0, sides[6], sides[7]),
    game.room(fifth[0] - 4, fifth[1] - 3, fifth[0] + 5, fifth[1] + 3),
  ]
  for (id, x, y) in moves {
    game.put(id, game.at(x, y))
    game.rest()
  }
}

test "views rest inside their rooms while players hang in the air, and once they land" (seed: u32) {
  var game = Game(Settings { margin: each(40.0, 120.0) }, 0.0, 20.0), rng = random.new(seed)
  game.screen = each(Screen.hd, :small)
  sides = List.filled_by(8, _ => 10 + rng.below(80))
  game.rooms = [
    game.room(-sides[0], -sides[1], 0, 0),
    game.room(0, -sides[2], sides[3], 0),
    game.room(-sides[4], 0, 0, sides[5]),
    game.room(0, 0, sides[6], sides[7]),
  ]
  for _ in 0..20 {
    id = rng.below(3)
    game.play(match rng.below(4) {
      0 => :place(id, i8(rng.below(41) - 20), i8(rng.below(41) - 20))
      1 => :land(id)
      else => :leap(id, i8(rng.below(81) - 40), i8(rng.below(140) - 90))
    })

    game.rest()
  }
}

// They come near enough to each other to share views, and to the rooms' edges to fidget over them.
test "a jump on the spot doesn't move a resting view that has room for it" (seed: u32) {
  settings = Settings { margin: each(0.0, 40.0, 120.0), jump_height: 600.0 }
  var game = Game(settings, 0.0, 10.0), rng = random.new(seed)
  game.screen = each(Screen.hd, :small)
  sides = List.filled_by(6, _ => 20 + rng.below(160))
  game.rooms = [
    game.room(-sides[0], -sides[1], 0, 0),
    game.room(0, -sides[2], sides[3], 0),
    game.room(0, 0, sides[4], sides[5]),
  ]
  (count, spread) = (1 + rng.below(5), [3, 30, 120][rng.below(3)])
  for _ in 0..15 {
    (x, y) = (rng.below(2 * spread + 1) - spread, rng.below(2 * spread + 1) - spread)
    game.put(rng.below(count), game.at(x, y))
    game.rest()
    game.rest()
    game.expect_steady_jumps()
  }
}

test "views rest inside two rooms and a passage between them" (sides: [Side; 6], moves: Moves) {
  var game = Game(Settings {}, 0.0, 150.0)
  game.rooms = [
    game.room(-12, -sides[0], -1, sides[1]),
    game.room(-1, -sides[2], 1, sides[3]),
    game.room(1, -sides[4], 12, sides[5]),
  ]
  for (id, x, y) in moves {
    game.put(id, game.at(x, y))
    game.rest()
  }
}

// Each player is put in a small room of their own, which may be inside a hall or stick out of it.
test "views rest inside the halls between small rooms" (seed: u32) {
  var game = Game(Settings { margin: each(40.0, 120.0) }, 0.0, 100.0), rng = random.new(seed)
  game.screen = each(Screen.hd, :small)
  for _ in 0..10 {
    game.rooms = List.filled_by(rng.between(1, 2), _ => {
      game.room(-rng.between(1, 12), -rng.between(1, 8), rng.between(1, 12), rng.between(1, 8))
    })

    for id in 0..rng.between(2, 3) {
      (x, y) = (rng.between(-7, 7), rng.between(-4, 4))
      game.rooms.push(game.room(x - rng.between(1, 3), y - rng.between(1, 3), x + 1, y + 1))
      game.teleport(id, game.at(x, y), false)
    }

    game.rest()
  }
}

test "views rest inside a room whose players stray over its walls" (moves: Moves) {
  var game = Game(Settings {}, 0.0, 10.0)
  game.rooms = [each(game.room(-2, -2, 300, 300), game.room(-300, -300, 2, 2))]
  for (id, x, y) in moves {
    game.put(id, game.at(x, y))
    game.rest()
  }
}

test "views rest inside their rooms when players fidget over the thresholds" (moves: Moves) {
  var game = Game(Settings {}, 0.0, 10.0)
  game.rooms = [game.room(-200, -110, 0, 0), game.room(-200, 0, 0, 110), game.room(0, -110, 200, 0)]
  for (id, x, y) in moves {
    game.put(id, game.at(x, y))
    game.rest()
  }
}

test "a view rests inside two rooms when its players need more than their dead zones' middles" {
  var game = Game(Settings { margin: 0.0, ease_time: 0, merge_delay: 0 }, 0.0, 20.0)
  game.play_all([:place(2, 0, 3), :place(0, 0, 17), :place(2, -1, -2), :bad_tick])
}

test "a view rests inside two rooms when a player has stepped back from where they last pushed" {
  var game = Game(Settings { margin: 0.0, ease_time: 0, merge_delay: 0 }, 0.0, 20.0)
  game.play_all([:place(1, 10, 0), :place(0, 0, 10), :place(0, 0, 6)])
}

test "a view rests in the leftmost of two rooms of the same area" {
  var game = Game(Settings {}, 0.0, 150.0)
  game.rooms = [game.room(0, 0, 9, 6), game.room(-4, -3, 5, 3)]
  game.put(0, game.at(0, 2))
  game.rest()
}
