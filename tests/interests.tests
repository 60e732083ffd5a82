// Checks how points of interest pull a view.

import random
import ./edges { share_outdoors }
import ./helpers { Game, at, is_at, is_inside, room }
import /camera { View }
import /src/geometry { Bounds, Vec }
import /src/scene { Interest }
import /src/settings { Settings }

// A first tick cuts, so these are the resting views.
fn views_with(
  interests: [Interest],
  positions: [Vec],
  rooms: [Bounds] = [],
  settings: Settings = Settings {},
) -> List<View> {
  var game = Game { ..Game.empty(settings, rooms), interests }
  game.step(positions)
}

// Where the view of a player at 0 is centered, with an interest at this x whose radius is 800.
fn center_with_interest(x: Int, weight: F64) -> F64 {
  views_with([Interest { position: at(x, 0), radius: 800.0, weight }], [at(0, 0)])[0].center.x
}

test "an interest pulls by its weight, and fades toward the edge of its radius" {
  expect center_with_interest(400, 1.0) == 200.0
  expect center_with_interest(-400, 0.5) == -100.0
  expect center_with_interest(400, 0.0) == 0.0
  expect center_with_interest(600, 1.0) == 150.0
  expect center_with_interest(700, 1.0) == 350.0 * 5.0 / 32.0
  expect center_with_interest(800, 1.0) == 0.0
}

test "a far interest zooms the view out, but never splits it or takes a player's margin" {
  views = views_with([Interest { position: at(5000, 0), radius: 1e6, weight: 1.0 }], [at(0, 0)])
  expect views.map(view => (view.center, view.zoom)) == [(at(840, 0), 1.0)]
}

test "an interest is pulled in by the nearest player, and gets a margin like theirs" {
  lever = Interest { position: at(-400, 0), radius: 800.0, weight: 1.0 }
  positions = each([at(0, 0), at(896, 0)], [at(896, 0), at(0, 0)])
  expect views_with([lever], positions).map(view => (view.center, view.zoom))
    == [(at(248, 0), 1.25)]
}

test "two interests both pull" {
  left = Interest { position: at(-300, 0), radius: 800.0, weight: 1.0 }
  right = Interest { ..left, position: at(400, 0) }
  expect views_with([left, right], [at(0, 0)])[0].center == at(50, 0)
}

test "a fidget near an interest doesn't change its pull" {
  lever = Interest { position: at(600, 0), radius: 800.0, weight: 1.0 }
  var game = Game { ..Game.empty(), interests: [lever] }
  first = game.hold([at(0, 0)], 1s)
  expect game.hold([at(20, 0)], 1s) == first
}

test "an interest only pulls the views whose players are near it" {
  lever = Interest { position: at(0, 100), radius: 800.0, weight: 1.0 }
  views = views_with([lever], [at(0, 0), at(5000, 0)])
  expect views.map(view => view.center) == [at(0, 50), at(5000, 0)]
}

test "an interest doesn't pull the view out of the room" {
  hall = room(0, 0, 4000, 800)
  interests = [Interest { position: at(-900, -900), radius: 1e6, weight: 1.0 }]
  expect is_inside(views_with(interests, [at(300, 400)], [hall])[0], hall)
}

test "an interest behind a wall still pulls, and can hide one that the view would show" {
  lever = Interest { position: at(1400, 600), radius: 1500.0, weight: 1.0 }
  boss = Interest { position: at(-300, 600), radius: 2000.0, weight: 1.0 }
  var game = Game([at(700, 600)], [room(0, 0, 4000, 720), room(-2000, 0, 0, 720)])
  game.interests = [lever]
  game.expect_rest(at(1050, 360))
  game.interests = [lever, boss]
  game.expect_rest(at(640, 360))
}

const low_and_deep = [room(0, 0, 1600, 800), room(1600, 0, 3400, 1400)]
const chest = Interest { position: at(1950, 1150), radius: 2000.0, weight: 1.0 }

test "an interest doesn't take a view farther outside its rooms than the margins need" {
  var game = Game.empty(rooms: low_and_deep)
  positions = [at(450, 400), at(1650, 400)]
  before = game.hold(positions)
  expect is_at(before[0], at(1050, 405), 1920.0 / 1440.0)
  game.interests = [chest]
  for _ in 0..500 { expect game.step(positions) == before }
}

test "it still pulls a view that stays inside them" {
  var game = Game.empty(rooms: low_and_deep)
  positions = [at(500, 400), at(1650, 400)]
  expect is_at(game.hold(positions)[0], at(1075, 400), 1920.0 / 1390.0)
  game.interests = [chest]
  expect is_at(game.hold(positions)[0], Vec { x: 1091.11, y: 400.0 }, 1.35)
}

test "it also pulls one along a gap between its rooms, which shows no more of that" {
  rooms = [room(0, 0, 1000, 3000), room(1100, 0, 3000, 3000)]
  interests = [Interest { position: at(1200, 1333), radius: 2000.0, weight: 1.0 }]
  views = views_with(interests, [at(900, 1000), at(1200, 1000)], rooms)
  expect is_at(views[0], Vec { x: 1050.0, y: 1166.5 })
}

fn point_near(center: Vec, reach: Int, edit rng: random.Rng) -> Vec {
  center.plus(at(rng.between(-reach, reach), rng.between(-reach, reach) / 2))
}

// The rooms may overlap, or have gaps between them.
fn room_around(point: Vec, edit rng: random.Rng) -> Bounds {
  Bounds {
    min: point.minus(at(rng.between(1, 1200), rng.between(1, 700))),
    max: point.plus(at(rng.between(1, 1200), rng.between(1, 700))),
  }
}

test "points of interest never add to the share of a view that's outside its rooms" (seed: u32) {
  var rng = random.new(seed)
  settings = Settings { margin: each(0.0, 120.0) }
  for _ in 0..50 {
    var players = List<Vec>(), rooms = List<Bounds>(), interests = List<Interest>()
    for _ in 0..rng.between(1, 4) {
      position = point_near(at(0, 0), 800, edit rng)
      players.push(position)
      rooms.push(room_around(position, edit rng))
      lever = point_near(position, 1500, edit rng)
      interests.push(Interest { position: lever, radius: 2000.0, weight: rng.float() })
    }

    rooms.push(room_around(at(0, 0), edit rng))
    plain = views_with([], players, rooms, settings)
    for index, view in views_with(interests, players, rooms, settings) {
      positions = view.players.map(id => players[id])
      outdoors = share_outdoors(view, positions, rooms) else panic("each player has a room")
      expect outdoors - 1e-5 <= (share_outdoors(plain[index], positions, rooms) else 0.0)
    }
  }
}
