// Checks how the camera follows players who jump and fall.

import ./helpers { Game, at, cellar, hall, is_at, is_inside, room, seen }
import /src/geometry { Vec }
import /src/scene { Interest }
import /src/settings { Settings }

fn Game.position(self) -> Vec { @players[0].position }

// Goes up to one height and lands at another, by 10 a tick, and across by `run` a tick.
fn Game.jump(edit self, top: Int, landing: Int, run: Int = 0) {
  while @position().y > F64(top) { @hang(@position().plus(at(run, -10))) }
  while @position().y + 10.0 < F64(landing) { @hang(@position().plus(at(run, 10))) }
  @stand(@position().plus(at(run, 10)))
}

fn Game.first_move(self) -> Int? { @ticks.find_where(views => views != @ticks[0]) }

test "a jump of jump_height doesn't move the view" {
  var game = Game([at(0, 0)])
  game.jump(-240, 0)
  game.expect_rest(at(0, 0))
  expect game.first_move() is none
}

test "a higher one is followed from the tick that it passes that, and back down" {
  var game = Game([at(0, 0)])
  game.jump(-250, 0)
  game.expect_rest(at(0, 0))
  expect game.first_move() == 25
}

test "landing on a ledge moves the view to its height" {
  var game = Game([at(0, 0)])
  game.jump(-200, -150)
  game.expect_rest(at(0, -150))
  expect game.first_move() == 25
  expect game.first_views().all(view => view.resting_center.y >= -150.0)
}

test "landing inside the dead zone changes nothing" {
  var game = Game([at(0, 0)])
  game.jump(-200, each(-40, 40))
  game.wait()
  expect game.first_move() is none
}

test "a player who joins airborne is in flight" {
  var game = Game.empty()
  for tick in 0..=20 { game.hang(at(0, -10 * tick)) }
  game.expect_rest(at(0, -152))
  expect game.first_move() == 5
}

test "a flight goes on until the landing, though it comes back to the footing" {
  var game = Game([at(0, 0)])
  game.hang(at(0, each(-241, 49)))
  game.hang(at(0, -100))
  game.hang(at(0, 0))
  game.hang(at(0, -200))
  game.expect_rest(at(0, -152))
}

test "a drop is a jump as far as the dead zone's y, and then a flight" {
  (drop, center) = each((48, 0), (49, 49))
  var game = Game([at(0, 0)])
  game.hang(at(0, drop))
  game.stand(at(0, drop))
  game.expect_rest(at(0, center))
}

test "a landing from a flight centers the dead zone, on a tick of any length" {
  var game = Game([at(0, 0)])
  for tick in 1..=40 { game.hang(at(0, -10 * tick)) }
  game.stand(at(0, -390), each(0s, 1us, 1h))
  game.expect_rest(at(0, -390))
  expect game.first_views().all(view => view.resting_center.y > -390.01)
}

test "running jumps are followed exactly as a run is, even past a point of interest" {
  var jumper = Game.empty(), runner = Game.empty()
  jumper.interests = [Interest { position: at(600, -200), radius: 500.0, weight: 0.5 }]
  runner.interests = jumper.interests
  jumper.stand(at(0, 0))
  for _ in 0..5 { jumper.jump(-200, 0, run: 5) }
  jumper.jump(-200, -40, run: 5)
  for tick in 0..jumper.ticks.size { runner.stand(at(5 * tick, 0)) }
  expect jumper.ticks == runner.ticks
}

test "a landing leaves the look-ahead across as it was" {
  var jumper = Game.empty(), runner = Game.empty()
  jumper.stand(at(0, 0))
  jumper.jump(-300, -100, run: 5)
  jumper.jump(-300, -200, run: 5)
  for tick in 0..jumper.ticks.size { runner.stand(at(5 * tick, 0)) }
  expect jumper.first_views().map(view => view.center.x)
    == runner.first_views().map(view => view.center.x)
}

test "a long fall shows what's below, and the view doesn't sink far past the landing" {
  var game = Game([at(0, 0)])
  for tick in 1..=400 { game.hang(at(0, 15 * tick)) }
  expect game.view().zoom.is_near(1.125, 0.001) and seen(game.view()).max.y >= 6400.0

  game.stand(at(0, 6000))
  game.expect_rest(at(0, 6000))
  expect game.first_views().all(view => view.resting_center.y <= 6050.0)
}

// The view's center is the middle of the dead zone plus the limit on looking ahead.
const at_the_limit = Settings { dead_zone: at(0, 0), look_ahead: 1h.micros(), ease_time: 0 }

test "fall_lead only limits looking down in flight, whether it's more or less than max_lead" {
  fall_lead = each(0, 200)
  (airborne, step, lead) = each((true, 10, fall_lead), (true, -10, -60), (false, 10, 60))
  settings = Settings { ..at_the_limit, fall_lead: F64(fall_lead), jump_height: 0.0 }
  var game = Game([at(0, 0)], settings: settings)
  game.move(0, at(10, step), airborne)
  game.tick()
  expect is_at(game.view(), at(330, step + lead))
}

test "a flight that starts on a tick of no time has its own limit at once" {
  var game = Game([at(0, 0)], settings: Settings { ..at_the_limit, fall_lead: 20.0 })
  game.stand(at(0, 10))
  game.hang(at(0, 20), 0s)
  expect is_at(game.view(), at(0, 40))
}

test "looking down a fall neither splits the view nor takes it out of its room" {
  shaft = room(-650, -1000, 650, 800)
  var game =
    Game([at(0, 0), at(100, 300)], [shaft], Settings { fall_lead: 1e9, look_ahead: 1h.micros() })
  for tick in 1..=150 { game.hang(at(0, 5 * tick)) }
  expect game.ticks.all(views => views.size == 1 and is_inside(views[0], shaft))
}

fn in_cellar(start: Vec) -> Game { Game([start], [hall, cellar]) }

test "a running jump through the ceiling doesn't change rooms" {
  var game = in_cellar(at(700, 1250))
  game.jump(1050, 1250, run: 5)
  expect game.position() == at(900, 1250)
  game.expect_rest(at(876, 1440))
  expect game.first_views().all(view => view.resting_center.y >= 1410.0)
}

test "landing in the room above does" {
  var game = in_cellar(at(960, 1250))
  game.jump(1050, 1070)
  game.expect_rest(at(960, 720))
}

test "so does hanging there for a second" {
  var game = in_cellar(at(960, 1250))
  for _ in 1..=101 { game.hang(at(960, 1050)) }
  expect game.first_views()[1..=100].all(view => is_at(view, at(960, 1410)))
  expect 1400.0 < game.view().resting_center.y < 1409.99
  game.expect_rest(at(960, 720))
}

test "a jumper's stay can't be undone by coming straight back, though they pushed during it" {
  var game = in_cellar(at(700, 1250))
  for tick in 1..=101 { game.hang(at(700 + tick, 1050)) }
  game.hang(at(801, 1090))
  game.wait(90)
  expect game.view().resting_center.y < 800.0
}

test "a jump isn't a way of coming straight back" {
  var game = in_cellar(at(960, 1000))
  game.stand(at(960, 1100))
  game.wait(20)
  game.hang(at(960, 1075))
  game.wait(90)
  expect game.view().resting_center.y > 1430.0
}

test "a jump isn't a way into a room from outdoors" {
  var game = Game([at(960, 1250)], [hall])
  game.jump(1050, 1250)
  game.wait()
  expect game.first_move() is none
}

test "a jumper who goes through a door with their shadow changes rooms as a runner does" {
  var jumper = Game.empty(), runner = Game.empty()
  jumper.rooms = [hall]
  if each(false, true) { jumper.rooms.push(room(1920, 0, 3840, 1080)) }

  runner.rooms = jumper.rooms
  jumper.stand(at(1900, 900))
  jumper.jump(800, 900, run: 5)
  for tick in 0..jumper.ticks.size { runner.stand(at(1900 + 5 * tick, 900)) }
  expect jumper.ticks == runner.ticks
}

test "a jumper keeps a room that moves off the place where they last pushed" {
  var game = in_cellar(at(10, 1250))
  game.hang(at(30, 1070))
  game.rooms[1].min.x = 20.0
  game.wait(90)
  expect game.view().resting_center.distance_to(at(660, 1430)) < 0.5
}

test "a room that was settled at the top of a jump is framed from where the player lands" {
  low = room(0, 0, 3000, 1100)
  tall = room(3000, -3000, 5000, 1100)
  pit = room(3000, 190, 3200, 1100)
  var game = Game([at(3100, 200), at(2900, 200)], [low, tall, pit])
  game.hang(at(3100, -30))
  game.wait(150)
  game.stand(at(3100, 180))
  game.expect_rest(at(3000, 360))
}

fn Game.view_counts(self) -> List<Int> { @ticks.map(views => views.size) }

test "a jump doesn't split a view that can show it" {
  var game = Game([at(300, -700), at(0, 0)])
  game.jump(-900, -700)
  game.wait(200)
  expect game.view_counts().all(count => count == 1)
}

test "one that's too high splits it, until the players have fit in nine tenths for the delay" {
  var game = Game([at(300, -700), at(0, 0)], settings: Settings { jump_height: 500.0 })
  game.jump(-1100, -700)
  game.wait(200)
  for tick, count in game.view_counts() {
    expect count == if 39 <= tick <= 152 { 2 } else { 1 }
  }
}

test "a jumper's shadow needs its margin, though they've come nearer to the others" {
  var game = Game([at(0, 0), at(0, -840)])
  game.hang(at(0, -200))
  game.move(1, at(0, -841))
  game.tick()
  expect game.view_counts() == [1, 1, 2]
}

test "a newcomer shares a jumper's view if the shadows fit with margins, and the players without" {
  (y, count) = each((580, 1), (581, 2), (-840, 1), (-841, 2))
  var game = Game([at(0, 0)], settings: Settings { jump_height: 500.0 })
  game.hang(at(0, -500))
  game.move(1, at(0, y))
  game.tick()
  expect game.view_counts() == [1, 1, count]
}

test "jumps don't hold up a merge, if they fit in nine tenths of the pane" {
  (top, count) = each((-272, 1), (-273, 2))
  var game = Game([at(0, 0), at(0, 5000)], settings: Settings { jump_height: 500.0 })
  game.move(1, at(0, 700))
  for _ in 0..=50 {
    game.hang(at(0, top))
    game.stand(at(0, 0))
  }

  expect game.view_counts()[100..] == [2, count, count]
}

test "a jump that the whole screen could show doesn't count toward a merge into half of it" {
  var game = Game([at(0, 0), at(0, 5000), at(0, 9000)], settings: Settings { jump_height: 500.0 })
  game.move(1, at(0, 100))
  game.move(2, at(0, 200))
  game.wait(50)
  game.hang(at(0, -400))
  game.move(2, at(0, 9000))
  game.stand(at(0, 0))
  game.wait(98)
  expect game.view_counts().all(count => count == 3)
  game.wait(100)
  expect game.view_counts().last() == 2
}

// At the closest zoom, this shows 640 by 360 units.
fn on_small_screen(settings: Settings = Settings {}) -> Game {
  Game { ..Game.empty(settings), width: 960, height: 540 }
}

test "a view moves for headroom, and then zooms out, by the least that will do" {
  (y, center, zoom) = each((-120, 0, 1.5), (-160, -40, 1.5), (-220, -80, 1.35))
  var game = on_small_screen()
  game.stand(at(0, 0))
  game.hang(at(0, y))
  expect game.view().resting_center.y > -50.0
  game.expect_rest(at(0, center), zoom)
}

test "it eases there" {
  var game = on_small_screen()
  game.stand(at(0, 0))
  for _ in 0..50 { game.hang(at(0, -160)) }
  expect -1.0 < game.first_views()[1].center.y < 0.0 and -37.0 < game.view().center.y < -36.0
}

test "at min_zoom, the margin below gives way to headroom" {
  var game = on_small_screen(Settings { min_zoom: 1.5 })
  game.stand(at(0, 0))
  game.hang(at(0, -220))
  game.expect_rest(at(0, -100))
}

test "but it leaves the lowest player as much space as the jumper" {
  var game = Game([at(0, 0), at(0, 840)])
  game.hang(at(0, -200))
  game.expect_rest(at(0, 320), 1.0)
}

test "what's nearby stays in view while there's zoom to spare, and then gives way to headroom" {
  (lever, center, zoom) = each((260, 60, 1.0), (200, 30, 1.125), (900, 60, 1.0))
  var game = on_small_screen(Settings { margin: 60.0 })
  game.interests = [Interest { position: at(0, lever + 10), radius: 1e6, weight: 1.0 }]
  game.stand(at(0, 0))
  game.hang(at(0, -180))
  game.expect_rest(at(0, center), zoom)
}

test "headroom doesn't zoom a view out past its room's walls" {
  shaft = room(-320, -2000, 320, 2000)
  var game = on_small_screen()
  game.rooms = [shaft]
  game.stand(at(0, 0))
  game.hang(at(0, -220))
  game.expect_rest(at(0, -100))
  expect game.first_views().all(view => is_inside(view, shaft))
}

test "nor does it move or zoom one for what's above the ceiling" {
  var game = on_small_screen()
  game.rooms = [room(-2000, -230, 2000, 2000)]
  game.stand(at(0, 0))
  game.hang(at(0, -220))
  game.expect_rest(at(0, -50))
}

test "nor does it show above the lower ceiling of two rooms" {
  var game =
    Game([at(3100, 200), at(2900, 200)], [room(0, 0, 3000, 1100), room(3000, -3000, 5000, 1100)])
  game.hang(at(3100, 10))
  game.expect_rest(at(3000, 360))
}

test "a jumper who rises out of one arm of an L is framed in the other" {
  shaft = room(2000, -3000, 4000, 200)
  var game = Game([at(2200, 150), at(2200, 250)], [room(0, 0, 4000, 1500), shaft])
  expect is_at(game.view(), at(2200, 360))
  game.hang(at(2200, -50))
  game.expect_rest(at(2640, 200))
}

test "the margin that a floor cuts off doesn't count against a jump" {
  var game = on_small_screen(Settings { jump_height: 300.0 })
  game.rooms = [hall]
  game.stand(at(960, 1080))
  game.jump(780, 1080)
  expect game.first_move() is none
}

test "a view that's lining up for a merge has headroom too" {
  settings = Settings { merge_delay: 60s.micros(), ease_time: 30s.micros() }
  var game = Game([at(0, 0), at(0, -5000)], settings: settings)
  game.move(1, at(0, -400))
  game.tick(0s)
  game.hang(at(0, -200), 59s)
  expect game.ticks[2].size == 2 and -260.0 <= seen(game.view()).min.y < -259.0
}

test "a player who has sunk into the floor can jump without moving the view" {
  var game = Game([at(960, 1070)], [hall])
  game.stand(at(960, 1100))
  game.expect_rest(at(960, 740))
  game.jump(900, 1100)
  expect game.first_views()[1..].all(view => is_at(view, at(960, 740)))
}

test "once a stay has settled the room above, a dip below its floor only shows the player" {
  var game = in_cellar(at(960, 1250))
  game.hang(at(960, 1050))
  game.expect_rest(at(960, 720))
  for _ in 0..90 { game.hang(at(960, 1090)) }
  expect is_at(game.view(), at(960, 730))
}

// Two merges are due among these six, and wait because the new panes wouldn't hold everyone.
test "a jump that interrupts one wait doesn't set off a merge that was held up with it" {
  var game = Game(
    [at(2350, 750), at(2200, 1600), at(1700, 450), at(1250, 1700), at(2250, 1150), at(1750, 1550)],
    settings: Settings { margin: 20.0, jump_height: 600.0 },
  )
  game.move(5, at(2100, 950))
  game.wait()
  resting = game.view()
  game.jump(370, 750)
  game.wait(200)
  for views in game.ticks[1000..] {
    expect views.size == 5 and is_at(views[0], resting.center, resting.zoom)
  }
}
