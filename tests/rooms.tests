// Checks how rooms' edges hold a view in. thresholds.tests checks which room a player counts as in.

import ./helpers { Game, at, cellar, hall, is_inside, room, seen }
import /camera { View }
import /src/geometry { Bounds, Vec }
import /src/settings { Settings }

fn first_view_in(rooms: [Bounds], positions: [Vec]) -> View { Game(positions, rooms).view() }

test "a view stops at the room's edges" {
  vault = room(0, 0, 4000, 2000)
  expect seen(first_view_in([vault], [at(10, 1990)])) == room(0, 1280, 1280, 2000)
}

test "a room that's smaller than the view is centered" {
  expect first_view_in([room(0, 0, 400, 200)], [at(10, 10)]).center == at(200, 100)
}

test "a player is in the smallest room that has them, and outside them all is followed freely" {
  rooms = [room(0, 0, 4000, 2000), room(0, 0, 400, 200)]
  expect first_view_in(rooms, [at(10, 10)]).center == at(200, 100)
  expect first_view_in(rooms, [at(-10, 10)]).center == at(-10, 10)
}

test "where two rooms of one size overlap, the view doesn't follow the order of the list" {
  rooms = [room(0, 0, 2000, 1000), room(1900, 0, 3900, 1000)]
  doorway = at(1950, 500)
  expect first_view_in(rooms, [doorway]) == first_view_in(rooms.reversed(), [doorway])
}

// Few sizes make for many ties.
type Wall = Int where 0 <= it <= 2

fn room_around_origin(walls: [Wall; 4]) -> Bounds {
  far = walls[..].map(wall => 100 + 1000 * wall)
  room(-far[0], -far[1], far[2], far[3])
}

test "the order of the rooms never matters" (plan: [[Wall; 4]; 3], spots: [(i8, i8); 2]) {
  rooms = plan[..].map(room_around_origin)
  positions = spots[..].map(((x, y)) => at(x, y).times(5.0))
  expect first_view_in(rooms, positions) == first_view_in(rooms.reversed(), positions)
}

test "players on both sides of a door see both rooms" {
  rooms = [room(0, 0, 2000, 1000), room(2000, 0, 4000, 1000)]
  expect first_view_in(rooms, [at(1900, 990), at(2100, 990)]).center == at(2000, 640)
}

// A low room, with a door at x = 3000 to a tall one.
const low_and_tall = [room(0, 0, 3000, 1100), room(3000, -3000, 5000, 1100)]

test "players on both sides of a door don't see above the lower ceiling" {
  view = first_view_in(low_and_tall, [at(2900, 200), at(3100, 200)])
  expect seen(view) == room(2360, 0, 3640, 720)
}

test "nor do they if the doorway between them is a room of its own" {
  doorway = room(3000, 0, 3100, 1100)
  rooms = [low_and_tall[0], doorway, room(3100, -3000, 5000, 1100)]
  view = first_view_in(rooms, [at(2900, 200), at(3200, 200)])
  expect seen(view) == room(2410, 0, 3690, 720)
}

test "they see above it only as far as their margins need" {
  view = first_view_in(low_and_tall, [at(2900, 200), at(3100, 50)])
  expect seen(view) == room(2360, -70, 3640, 650)
}

test "they're framed in the box around their rooms if one of them is above that ceiling" {
  view = first_view_in(low_and_tall, [at(2900, 200), at(3100, -100)])
  expect view.center == at(3000, 50)
}

test "a room that's exactly as high as the view fills it, however the zoom rounds" {
  height = each(700..1080)
  rooms = [room(0, 0, 3000, height), room(3000, -3000, 5000, 3000)]
  var game = Game.empty(Settings { max_zoom: 1080.0 / F64(height) }, rooms)
  view = game.step([at(2900, 200), at(3100, 200)])[0]
  expect is_inside(view, room(0, 0, 5000, height))
}

test "in the corner of an L, the view keeps to the arm that moves it less" {
  // The shaft starts inside the hall, and goes down through its floor.
  rooms = [room(0, 0, 4000, 1500), room(2000, 1300, 4000, 4000)]
  expect first_view_in(rooms, [at(2200, 1250), at(2200, 1350)]).center == at(2200, 1140)
  expect first_view_in(rooms, [at(2600, 1250), at(2600, 1350)]).center == at(2640, 1300)
}

const alcoves = [room(400, 880, 700, 1080), room(1200, 880, 1500, 1080)]

test "players in two alcoves don't see below the floor of the hall between them" {
  rooms = [hall, alcoves[0], alcoves[1]]
  view = first_view_in(rooms, [at(550, 1000), at(1350, 1000)])
  expect view.center == at(950, 720) and view.zoom == 1.5
}

test "nor do they if they stand exactly on it, above a cellar" {
  halls = [hall, cellar]
  view = first_view_in(halls[..] + alcoves[..], [at(550, 1080), at(1350, 1080)])
  expect view.center == at(950, 720)
}

test "a hall between them that's too low to fill the view is centered" {
  rooms = [room(0, 480, 1920, 1080), alcoves[0], alcoves[1]]
  view = first_view_in(rooms, [at(550, 1000), at(1350, 1000)])
  expect view.center.distance_to(at(950, 780)) < 1e-6
}

test "a room whose ceiling the lower player stands on isn't between them" {
  below = room(0, 1000, 1920, 2160)
  view = first_view_in([below, alcoves[0], alcoves[1]], [at(550, 990), at(1350, 1000)])
  expect view.center == at(950, 980)
}

test "their margins end at the alcoves' walls, if the hall is too low to show more" {
  low_hall = room(0, 0, 9000, 720)
  rooms = [low_hall, room(1000, 0, 1200, 720), room(2080, 0, 2280, 720)]
  expect is_inside(first_view_in(rooms, [at(1010, 700), at(2270, 700)]), low_hall)
}

test "a view whose players are all in one alcove is centered on it" {
  rooms = [hall, alcoves[0], alcoves[1]]
  positions = [at(550, 1000), at(690, 900)]
  expect first_view_in(rooms, positions[..each(1, 2)]).center == at(550, 980)
}

test "a view zooms out past a low room's edges only as far as its players need" {
  corridor = room(0, 0, 9000, 720)
  expect is_inside(first_view_in([corridor], [at(0, 700), at(1160, 700)]), corridor)
  view = first_view_in([corridor], [at(0, 700), at(1416, 700)])
  expect view.zoom == 1.25 and view.center == at(768, 360)
}

test "however a player runs about a room, the view stays in it" (stops: List<(u8, u8)>) {
  vault = room(0, 0, 2550, 765)
  var game = Game.empty(Settings { max_lead: at(2000, 2000) }, [vault])
  for (x, y) in stops {
    expect is_inside(game.step([at(Int(x) * 10, Int(y) * 3)])[0], vault)
  }
}

test "the view eases into the next room" {
  rooms = [room(0, 0, 2000, 1000), room(2000, 0, 4000, 1000)]
  var game = Game.empty(rooms: rooms), views = List<View>()
  for tick in 0..400 {
    views.append(game.step([at(min(1500 + 6 * tick, 2300), 500)]))
  }

  expect views[..84].all(view => is_inside(view, rooms[0])) and is_inside(views[399], rooms[1])
  for tick in 1..400 {
    expect 0.0 <= views[tick].center.x - views[tick - 1].center.x < 80.0
  }
}

test "each view of a split screen stops at its own room's edges" {
  rooms = [room(0, 0, 4000, 2000), room(6000, 0, 9000, 2000)]
  var game = Game.empty(rooms: rooms)
  expect game.step([at(10, 1990), at(8990, 10)]).map(view => seen(view))
    == [room(0, 1280, 640, 2000), room(8360, 0, 9000, 720)]
}

test "views that wait to merge stay in the room, though their players have changed sides" {
  vault = room(0, 0, 9000, 2000)
  var game = Game.empty(rooms: [vault])
  _ = game.step([at(100, 1900), at(5000, 1900)])
  for _ in 0..50 {
    views = game.step([at(1500, 1900), at(100, 1900)])
    expect views.size == 2 and views.all(view => is_inside(view, vault))
  }
}

test "views that line up for a pane narrower than theirs stay in the room" {
  vault = room(9000, 0, 12_000, 2000)
  far_left = at(0, 0)
  var game = Game.empty(rooms: [vault])
  _ = game.step([far_left, at(9100, 100), at(9100, 1900)])

  // These two have two thirds of the screen's width, and are about to share half.
  for _ in 0..50 {
    views = game.step([far_left, at(9100, 900), at(9100, 1100)])
    expect views.size == 3 and views[1..].all(view => is_inside(view, vault))
  }
}

test "with a margin that's less than the dead zone, zooming out for a fidget keeps to the wall" {
  vault = room(0, 0, 9000, 2000)
  var game = Game.empty(Settings { margin: 0.0 }, [vault])
  _ = game.step([at(10, 500), at(10, 1300)])
  expect is_inside(game.hold([at(10, 460), at(10, 1340)])[0], vault)
}
