// Checks which room the camera goes by, while a player moves about where rooms meet.

import random
import ./helpers { Game, at, cellar, hall, is_at, is_inside, room, seen }
import /camera { Camera, View }
import /src/geometry { Bounds, Vec }
import /src/scene { Player, Scene }
import /src/settings { Settings }

const yard = room(1920, 0, 3840, 1080)

// The player joins on the first tick that they're moved.
fn in_three_rooms(settings: Settings = Settings {}) -> Game {
  Game.empty(settings, [hall, cellar, yard])
}

fn Game.stay(edit self, position: Vec, ticks: Int) {
  for _ in 0..ticks { @stand(position) }
}

// Ends with a push that takes the player 1 unit into the yard.
fn Game.walk_into_yard(edit self) {
  for x in 1001..=1921 by 5 { @stand(at(x, 900)) }
}

// Nothing here zooms a view out, so its zoom has to be exact.
fn Game.stay_until_rest(edit self, position: Vec, center: Vec) {
  @move(0, position)
  @expect_rest(center)
  expect @view().zoom == 1.5
}

test "a hard landing doesn't leave the view on the room below" {
  var game = in_three_rooms()
  for y in 601..=1081 by 10 { game.stand(at(960, y)) }
  game.stay_until_rest(at(960, 1079), at(960, 720))
  expect game.first_views().all(view => view.resting_center.y <= 760.0)
}

test "a hop doesn't leave the view on the room above" {
  var game = in_three_rooms()
  for tick in -18..=18 { game.stand(at(960, 1060 + 5 * tick.abs())) }
  game.stay_until_rest(at(960, 1150), at(960, 1440))
}

test "a step through a door and back doesn't leave the view on the next room" {
  var game = in_three_rooms()
  game.walk_into_yard()
  game.stay_until_rest(at(1880, 900), at(1280, 720))
}

test "a small step over a threshold changes rooms after exactly a second" {
  var game = in_three_rooms()
  game.stand(at(1910, 900))
  game.stay(at(1930, 900), 101)
  expect game.first_views()[1..101].all(view => is_at(view, at(1290, 720)))
  expect 1290.01 < game.view().resting_center.x < 1300.0
  game.stay_until_rest(at(1930, 900), at(2560, 720))
}

test "a fidget in a doorway doesn't change rooms in less than a second" {
  var game = Game.empty(rooms: [room(0, 0, 2000, 1000), room(2000, 0, 4000, 1000)])
  for x in [1995, 2005] {
    expect seen(game.hold([at(x, 500)], 1s)[0]).max.x.is_near(F64(max(x, 2000)), 1e-6)
  }
}

test "a player who sinks through the floor for a tick gets the room's edges back" {
  corridor = room(0, 0, 4000, 1000)
  var game = Game.empty(rooms: [corridor])
  for y in [500, 1001] { _ = game.step([at(2000, y)]) }
  expect is_inside(game.hold([at(2000, 990)])[0], corridor)
}

test "short stays over a threshold don't add up" {
  var game = in_three_rooms()
  game.stand(at(1910, 900))
  for _ in 0..60 {
    game.stay(at(1930, 900), 90)
    game.stand(at(1910, 900))
  }

  expect game.first_views().all(view => view.resting_center.x <= 1290.0)
}

test "a step in from outdoors enters the room at once, and a step back doesn't leave it" {
  var game = Game([at(-5, 500)], [hall])
  game.stay_until_rest(at(-5, 500), at(-5, 500))
  game.stand(at(5, 500))
  game.stay_until_rest(at(-5, 500), at(635, 500))
}

test "coming straight back can't itself be undone" {
  var game = in_three_rooms()
  game.walk_into_yard()
  for _ in 0..100 {
    game.stay(at(1910, 900), 30)
    game.stay(at(1921, 900), 30)
  }

  expect game.first_views().all(view => view.resting_center.x <= 1340.0)
}

test "a player's time in a room follows their id when the list is reordered" {
  var camera = Camera(Settings {}), views = List<View>()
  for tick in 0..1102 {
    var players = [
      Player { id: 0, position: at(if tick == 0 { 1910 } else { 1930 }, 900) },
      Player { id: 1, position: at(100, 2000) },
    ]
    if tick % 2 == 1 { players.reverse() }

    scene = Scene { width: 1920, height: 1080, players, rooms: [hall, cellar, yard] }
    views.append(camera.tick(scene, 10ms.micros()))
  }

  first = views.filter(view => view.players == [0])
  expect first[1..101].all(view => is_at(view, at(1290, 900)))
  expect 1290.01 < first[101].resting_center.x < 1300.0

  // The top half of the screen shows 1280 by 360 units, so this is the yard's bottom left corner.
  expect is_at(first[1101], at(2560, 900)) and first[1101].zoom == 1.5

  second = views.filter(view => view.players == [1])
  expect second.size == 1102 and second.all(view => view == second[0])
}

test "a stay takes a second in rooms whose outlines change on every tick" {
  var game = in_three_rooms()
  for tick in 0..=300 {
    for edit outline in game.rooms { outline.min.y -= 0.01 }
    game.stand(at(if tick < 200 { 1910 } else { 1930 }, 900))
  }

  expect game.first_views()[200..300].all(view => is_at(view, at(1290, 720)))
  expect game.view().resting_center.x > 1290.01
}

test "a player can come straight back to a room whose outline has changed" {
  var game = in_three_rooms()
  game.walk_into_yard()
  game.rooms[0].min.x -= 100.0
  game.stay_until_rest(at(1880, 900), at(1280, 720))
  expect game.first_views().all(view => view.resting_center.x <= 1340.0)
}

test "a stay starts from zero in a room that appears around a player" {
  var game = in_three_rooms()

  // Until then they stand outdoors, or in a taller room with the yard's center.
  game.rooms = [hall]
  if each(false, true) { game.rooms.push(room(1920, -100, 3840, 1180)) }

  game.stand(at(1910, 900))
  game.stay(at(1930, 900), 50)

  game.rooms.push(yard)
  game.stay(at(1930, 900), 101)
  expect game.first_views()[1..151].all(view => is_at(view, at(1290, 720)))
  expect game.view().resting_center.x > 1290.01
}

test "the longest ticks settle a stay, and don't overflow its time" {
  var game = in_three_rooms()
  game.stand(at(1910, 900))
  for _ in 0..20 { game.stand(at(1930, 900), Int.max_value() * 1us) }
  expect is_at(game.first_views()[1], at(1290, 720))
  expect game.first_views()[2..].all(view => is_at(view, at(2560, 720)))
}

// One tick of a generated game, with the player's room and the view's.
type Frame {
  time: Duration,
  airborne: Bool,
  teleported: Bool,
  is_push: Bool,
  stood_in: Bounds?,
  shadow_in: Bounds?,
  shown: Bounds? = none,
}

// The room that NOTES.md calls for. It's found by looking back over the whole game.
fn room_due(past: [Frame], now: Frame) -> Bounds? {
  if now.teleported { return now.stood_in }

  shown = past.last()?.shown
  if now.shadow_in != now.stood_in {
    return if now.stood_in is not none and has_stayed(past, now) { now.stood_in } else { shown }
  }

  if now.is_push or shown is none { return now.stood_in }
  if now.stood_in is none { return shown }

  if has_stayed(past, now) or is_straight_back(past, now) { now.stood_in } else { shown }
}

fn has_stayed(past: [Frame], now: Frame) -> Bool {
  since = past.find_last_where(frame => now.time - frame.time >= 1s) else return false
  past[since..].all(frame => frame.stood_in == now.stood_in)
}

fn is_straight_back(past: [Frame], now: Frame) -> Bool {
  before = past.find_last_where(frame => frame.shown != past.last()?.shown) else return false
  change = past[before + 1]
  change.is_push
    and not past[before + 1..].any(frame => frame.teleported)
    and change.shadow_in == change.stood_in
    and now.time - change.time < 1s
    and past[before].shown == now.stood_in
}

// The three rooms meet here, and the fourth quarter is outdoors.
const corner = at(1920, 1080)

// These often add up to a second exactly, or miss it by a microsecond.
const tick_times = [0s, 1us, 250ms, 250ms, 500ms - 1us, 500ms]

test "on each tick, the view is on the room that the player's moves call for" (seed: u32) {
  (can_jump, can_teleport) = (each(false, true), each(false, true))
  var game = in_three_rooms(Settings { ease_time: 0, look_ahead: 0, jump_height: 80.0 })
  var rng = random.new(seed)
  var past = List<Frame>(), position = corner, zone_middle = corner, time = 0s
  var airborne = false, is_flying = false, footing = corner.y
  for _ in 0..300 {
    elapsed = tick_times[rng.below(tick_times.size)]
    time += elapsed
    rng.shuffle(edit game.rooms)
    teleported = can_teleport and rng.below(8) == 0
    game.put(Player { id: 0, position, airborne, teleported })
    game.tick(elapsed)
    if teleported { (zone_middle, is_flying) = (position, airborne) }

    was_airborne = past.last()?.airborne else false
    is_new_level =
      was_airborne and not airborne and (is_flying or (position.y - zone_middle.y).abs() > 48.0)
    if not airborne { footing = position.y }
    is_flying = airborne and (is_flying or not footing - 80.0 <= position.y <= footing + 48.0)
    shadow = if is_flying { position } else { Vec { x: position.x, y: footing } }

    var pushed_to = zone_middle.kept_near(shadow, Settings {}.dead_zone)
    if is_new_level { pushed_to.y = position.y }

    is_push = is_new_level or pushed_to != zone_middle
    var now = Frame {
      time,
      airborne,
      teleported,
      is_push,
      stood_in: room_with(position),
      shadow_in: room_with(shadow),
    }

    zone_middle = pushed_to

    // A room's edges keep a view's center far from the corner. With none, it stays on the player.
    center = game.view().resting_center
    if center.distance_to(corner) > 200.0 { now.shown = room_with(center) }
    expect now.shown == room_due(past, now)
    past.push(now)

    if rng.below(2) == 0 {
      position = corner.plus(at(rng.below(7) * 10 - 30, rng.below(7) * 20 - 60))
      airborne = can_jump and rng.below(3) > 0
    }
  }
}

// They have the same area, and are in the order that settles a tie.
fn room_with(point: Vec) -> Bounds? { [hall, cellar, yard].first_where(each => each.has(point)) }

const tower = room(0, 0, 1920, 2160)

// A lift is too small to fill the view, and so is centered.
fn lift_at(top: F64) -> Bounds {
  Bounds { min: Vec { x: 1620.0, y: top }, max: Vec { x: 1920.0, y: top + 300.0 } }
}

fn in_tower(position: Vec, lifts: [Bounds]) -> Game { Game([position], [tower] + lifts) }

test "a player keeps the lift that they're riding" {
  var game = in_tower(at(1700, 2150), [lift_at(1860.0)])
  for tick in 1..=400 {
    game.rooms[1] = lift_at(1860.0 - 0.5 * F64(tick))
    game.stand(Vec { x: 1700.0, y: 2150.0 - 0.5 * F64(tick) })
  }

  expect game.first_views().all(view => view.resting_center.x.is_near(1770.0, 0.01))
}

test "a lift that leaves without a player lets them go at once" {
  var game = in_tower(at(1700, 2150), [lift_at(1860.0)])
  for tick in 1..=300 {
    game.rooms[1] = lift_at(1860.0 - 3.0 * F64(tick))
    game.stand(at(1700, 2150))
  }

  expect game.first_views().find_where(view => view.resting_center.x < 1769.99) == 4
  game.stay_until_rest(at(1700, 2150), at(1280, 1800))
}

test "a lift that passes over a player doesn't take the view" {
  var game = in_tower(at(1700, 1500), [lift_at(1000.0)])
  game.stay(at(1700, 1500), 500)
  for tick in 1..=140 {
    game.rooms[1] = lift_at(1000.0 + 6.0 * F64(tick))
    game.stand(at(1700, 1500))
  }

  expect game.first_views().all(view => is_at(view, at(1280, 1500)))
}

test "a room that appears over a player takes the view after a second" {
  var game = in_tower(at(1700, 1500), [])
  game.stay(at(1700, 1500), 500)
  game.rooms.push(lift_at(1300.0))
  game.stay(at(1700, 1500), 101)
  expect game.first_views()[..=600].all(view => is_at(view, at(1280, 1500)))
  expect game.view().resting_center.x > 1280.01
  game.stay_until_rest(at(1700, 1500), at(1770, 1450))
}

test "a player keeps a small lift that moves by more than half its size in a tick" {
  var game = in_tower(at(1700, 2150), [room(1680, 2120, 1720, 2160)])
  for top in [2090, 2120, 2090] {
    game.rooms[1] = room(1680, top, 1720, top + 40)
    game.stand(at(1700, top + 30))
  }

  expect game.first_views().all(view => view.resting_center.x.is_near(1700.0, 0.01))
}

test "a rider's fidget over the lift's threshold doesn't swing the view" {
  var game = in_tower(at(1625, 2155), [lift_at(1860.0)])
  for tick in 1..=90 {
    game.rooms[1] = lift_at(1860.0 - 0.5 * F64(tick))
    game.stand(Vec { x: if tick < 80 { 1615.0 } else { 1625.0 }, y: 2155.0 - 0.5 * F64(tick) })
  }

  expect game.first_views().all(view => view.resting_center.x.is_near(1770.0, 0.01))
}

test "a lift that catches up with a player who has just pushed out of it takes them straight back" {
  var game = in_tower(at(1700, 1290), [lift_at(1000.0)])
  for tick in 1..=60 {
    game.rooms[1] = lift_at(1000.0 + 6.0 * F64(tick))
    game.stand(at(1700, 1600))
  }

  game.stand(at(1700, 1600), 500ms)
  expect game.view().resting_center.x > 1700.0
}

test "a room that goes lets a player go at once, and isn't taken for the tower around it" {
  closet = room(900, 1020, 1020, 1140)
  var game = in_tower(at(960, 1080), [room(900, 700, 1300, 1100), closet])
  game.rooms.truncate(2)
  game.stand(at(960, 1080), 900ms)
  expect game.view().resting_center.distance_to(at(1100, 900)) < 2.0
}

test "a player who counts as in no room enters one that appears over them at once" {
  var game = in_tower(at(-100, 1500), [])
  game.rooms.push(room(-400, 1300, 0, 1600))
  game.stand(at(-100, 1500), 900ms)
  expect game.view().resting_center.distance_to(at(-200, 1450)) < 2.0
}

test "a lift lives on in the nearer of two new outlines, until a stay settles the smaller" {
  building = room(0, 0, 4000, 4000)
  (nearer, smaller) = (room(1010, 1900, 1410, 2100), room(1050, 1950, 1250, 2050))
  var game = Game([at(1100, 2000)], [building, room(1000, 1900, 1400, 2100)])
  game.stay_until_rest(at(1100, 2000), at(1200, 2000))

  game.rooms = each<List<Bounds>>([building, nearer, smaller], [building, smaller, nearer])
  game.wait(100)
  expect is_at(game.view(), Vec { x: 1209.97, y: 2000.0 })
  game.stay_until_rest(at(1100, 2000), at(1150, 2000))
}

// A player at the tower's middle shares it with a small lift, which either may move without the
// other. Here the lift is known by its first outline, wherever it has gone since.
test "on each tick, the view is on the room that a lift's moves call for" (seed: u32) {
  var game = Game.empty(Settings { ease_time: 0, look_ahead: 0 }), rng = random.new(seed)
  first = room(900, 1020, 1020, 1140)
  var past = List<Frame>(), time = 0s, lift = first, is_there = true
  var position = at(961, 1081), zone_middle = position
  for _ in 0..200 {
    elapsed = tick_times[rng.below(tick_times.size)]
    time += elapsed
    step = at(rng.between(-2, 2) * 8, rng.between(-2, 2) * 16)
    (last_lift, move) = (lift, if past.is_empty() { 0 } else { rng.below(8) })
    if move is 1 | 2 | 3 | 4 and first.padded(100.0).has(lift.center().plus(step)) {
      lift = Bounds { min: lift.min.plus(step), max: lift.max.plus(step) }
    }

    if move is 3 | 4 | 5 and first.padded(100.0).has(position.plus(step)) {
      position = position.plus(step)
    }

    // It waits to appear until nobody could be coming straight back to it.
    if move == 6 and is_there and rng.below(4) == 0 { is_there = false }
    if move == 7 and not is_there and has_stayed_in_tower(past) { is_there = true }

    game.rooms = if is_there { [tower, lift] } else { [tower] }
    rng.shuffle(edit game.rooms)
    game.stand(position, elapsed)

    pushed_to = zone_middle.kept_near(position, Settings {}.dead_zone)
    stood_in = if is_there and lift.has(position) { first } else { tower }
    now = Frame {
      time,
      airborne: false,
      teleported: false,
      is_push: pushed_to != zone_middle,
      stood_in,
      shadow_in: stood_in,
      shown: if is_there and is_at(game.view(), lift.center()) { first } else { tower },
    }

    zone_middle = pushed_to

    // A lift that moves away from a player may let them go, and has to once it's out of their
    // reach.
    is_left = distance(position, lift) > distance(position, last_lift)
    is_gone = not is_there or not lift.padded(96.0).has(position)
    if is_gone {
      expect now.shown == tower
    } else {
      expect now.shown == room_due(past, now) or (is_left and now.shown == tower)
    }

    past.push(now)
  }
}

fn distance(point: Vec, outline: Bounds) -> F64 {
  point.distance_to(point.kept_between(outline.min, outline.max))
}

fn has_stayed_in_tower(past: [Frame]) -> Bool {
  past.last() is some(last) and last.stood_in == tower and has_stayed(past, last)
}
