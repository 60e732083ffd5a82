// Checks what fidgets do to a view, and to split views whose players nearly fit together.

import random
import ./helpers { Game, at, is_at, room, seen }
import /camera { View }
import /src/geometry { Vec }
import /src/settings { Settings }

test "fidgets inside the dead zone don't move the view at all" (fidgets: List<(i8, i8)>) {
  var game = Game.empty()
  first = game.step([at(0, 0), at(1300, 0)])
  for (x, y) in fidgets {
    offset = Vec { x: F64(x) / 128.0 * 24.0, y: F64(y) / 128.0 * 48.0 }
    expect game.step([offset, at(1300, 0).minus(offset)]) == first
  }
}

test "a fidget doesn't split and merge the screen over and over" {
  var game = Game.empty(), counts = List<Int>()
  _ = game.step([at(600, 1000), at(1200, 200), at(400, 400), at(200, 600)])
  for y in [400, 412, 400, 412] {
    positions = [at(1600, 900), at(300, y), at(1100, 1200), at(200, 100)]
    counts.push(game.hold(positions, 3s).size)
  }

  expect counts[1..].all(count => count == counts[1])
}

test "a step out of the dead zone is followed to its edge" {
  var game = Game.empty()
  _ = game.step([at(0, 0)])
  center = game.hold([at(100, -100)])[0].center
  expect center.distance_to(at(76, -52)) < 1e-6
}

// These two would fit together if either came 7 units nearer.
fn just_apart(settings: Settings = Settings {}) -> Game {
  var game = Game([at(0), at(2000)], settings: settings)
  game.move(1, at(1495))
  game.wait()
  expect game.is_just_apart()
  game
}

fn Game.is_just_apart(self) -> Bool {
  views = @views()
  views.size == 2 and is_at(views[0], at(0)) and is_at(views[1], at(1519))
}

test "steps that let two players fit for half a second at a time don't move their views" {
  var game = just_apart()
  for tick in 0..1000 {
    game.move(0, at(if tick % 100 < 50 { 10 } else { 0 }))
    game.tick()
    expect game.is_just_apart()
  }
}

test "a step that goes on letting them fit merges their views, with nobody near the edge" {
  var game = just_apart()
  game.move(0, at(10))
  for tick in 1..=1000 {
    game.tick()
    if tick <= 100 { expect game.views().size == 2 }
    if tick >= 201 { expect game.views().size == 1 }
    expect game.pixels().all(pixel => 100.0 < pixel.x < 1820.0)
  }

  expect is_at(game.view(), Vec { x: 759.5, y: 0.0 }, 1920.0 / 1759.0)
}

test "they stay put until the merge, and then cut to the merged view" {
  var game = just_apart()
  game.move(0, at(10))
  for tick in 1..=1100 {
    game.tick()
    if tick <= 100 {
      expect game.is_just_apart()
    } else {
      expect game.views().size == 1
        and is_at(game.view(), Vec { x: 759.5, y: 0.0 }, 1920.0 / 1759.0)
    }
  }
}

test "views that a fidget merges never show what's outside their room" {
  var game = just_apart()
  game.rooms = [room(-500, -1000, 2000, 80)]
  game.wait()
  game.move(0, at(10))
  for _ in 0..300 {
    game.tick()
    expect game.views().all(view => seen(view).max.y < 80.01)
  }

  expect game.views().size == 1
}

test "a walk that starts inside the dead zone lines the views up from its first push" {
  var game = just_apart()
  for x in 5..=100 by 5 {
    game.move(0, at(x))
    game.tick()
    expect game.is_just_apart() == (x <= 24)
  }

  expect game.leap_at_merge() < 5.0
}

test "whenever a push follows the fidget, the merge is on time and leaves nobody near the edge" {
  (push_tick, merge_delay) = each((2, 100), (51, 100), (52, 100), (100, 100), (101, 100), (2, 0))
  var game = just_apart(Settings { merge_delay: merge_delay * 10ms.micros() })
  for tick in 1..=300 {
    game.move(0, at(if tick < push_tick { 10 } else { 30 }))
    game.tick()
    expect game.views().size == if tick <= merge_delay { 2 } else { 1 }
    expect game.pixels().all(pixel => 100.0 < pixel.x < 1820.0)
  }
}

test "views go on lining up for a push, though their players fidget afterward" {
  var game = just_apart()
  game.move(0, at(100))
  for tick in 0..90 {
    game.tick()
    game.move(1, at(1495 + tick % 2 * 10))
  }

  expect game.leap_at_merge() < 5.0
}

test "a push that a fidget undid doesn't let later fidgets move the views" {
  var game = just_apart()
  game.move(0, at(24 + 10))
  game.tick()
  game.move(0, at(0))
  game.wait()
  resting = game.views()
  game.move(0, at(34))
  game.wait(90)
  expect is_at(game.views()[0], resting[0].center) and game.views().size == 2
}

test "views line up when a wider screen lets their players fit, though one fidgets on that tick" {
  var game = just_apart()
  game.width = 2000
  game.move(0, at(-10))
  game.wait(20)
  expect game.leap_at_merge() < 5.0
}

test "views line up when someone's leaving lets their players fit, though one fidgets on that tick" {
  var game = Game([at(0), at(1000), at(9000)])
  game.wait()
  expect game.views().map(view => view.center) == [at(0), at(1000), at(9000)]

  game.players.truncate(2)
  game.move(0, at(10))
  game.wait(100)
  expect game.ticks[1001..].all(views => views.size == 2)
  expect game.leap_at_merge() < 5.0
  game.expect_rest(at(500))
  expect game.ticks[1101..].all(views => views.size == 1)
}

test "a jump that restarts the wait doesn't let a fidget move the views" {
  settings = Settings { jump_height: 500.0, margin: 200.0, max_zoom: 1.0 }
  var game = Game([at(0), at(0, 2000)], settings: settings)
  game.move(1, at(0, 580))
  game.wait()
  resting = game.views()
  game.move(0, at(0, 10))
  game.wait(20)
  game.move(0, at(0, -400), airborne: true)
  game.tick()
  game.move(0, at(0, 10))
  game.wait(90)
  expect game.views().size == 2 and is_at(game.views()[1], resting[1].center, 1.0)
}

test "a third player's run doesn't let a fidget move the views" {
  var game = Game([at(0), at(2000), at(9000)])
  game.move(1, at(630))
  game.wait()
  resting = game.views()
  for tick in 0..300 {
    game.move(0, at(if tick % 100 < 50 { 10 } else { 0 }))
    game.move(2, at(9100 + 5 * tick))
    game.tick()
    expect game.views().size == 3
    expect [0, 1].all(view => is_at(game.views()[view], resting[view].center))
  }
}

// Lets each merge happen and each view stop.
fn Game.settle(edit self) {
  for _ in 0..=@players.size + 1 { @tick(1h) }
}

// Returns the game at rest after a teleport, which puts the player in the middle of their dead
// zone.
fn Game.with_player_at(take self, id: Size, position: Vec) -> Game {
  @teleport(id, position)
  @settle()
  self
}

// Brings one player toward another, and stops a few units short of where some views would merge.
fn Game.at_the_brink(self, id: Size, other: Size) -> Game {
  var far = @players[id].position, near = @players[other].position
  while far.distance_to(near) > 8.0 {
    middle = far.plus(near).times(0.5)
    if @with_player_at(id, middle).views().size < @views().size {
      near = middle
    } else {
      far = middle
    }
  }

  @with_player_at(id, far)
}

fn panes_of(views: [View]) -> List<(Int, Int, List<Int>)> {
  views.map(view => (view.rect.x, view.rect.y, view.players))
}

// Some fidgets last for less than the delay, and some for a little more.
test "no fidget moves a resting view, unless it really merges or splits one" (seed: u32) {
  var rng = random.new(seed)
  (delay, ease_time) = each((1s, 500ms), (1s, 100ms), (5s, 500ms), (300ms, 500ms))
  settings = Settings { merge_delay: delay.micros(), ease_time: ease_time.micros() }
  count = rng.between(2, 5)
  starts = List.filled_by(count, _ => at(rng.below(4000), rng.below(1 + 1500 * (seed % 2))))
  var game = Game(starts, settings: settings).at_the_brink(0, rng.between(1, count - 1))
  (middles, resting) = (game.players.map(player => player.position), game.views())

  for _ in 0..40 {
    id = rng.below(count)
    game.move(id, middles[id].plus(at(rng.between(-1, 1) * 23, rng.between(-1, 1) * 47)))
    for _ in 0..rng.between(1, 12) {
      game.tick(delay / 10)
      if panes_of(game.views()) != panes_of(resting) { return }

      for index, view in game.views() {
        expect is_at(view, resting[index].center, resting[index].zoom)
      }
    }
  }
}
