const hd = Rect { x: 0, y: 0, width: 1920, height: 1080 }
const reach = Reach { min_zoom: 1.0, margin: 100.0 }
const delay = 1s

fn player(id: PlayerId, x: F64, y: F64 = 0.0) -> Player { Player { id, position: Vec { x, y } } }

fn Seating.after(self, players: [Player], elapsed: Duration) -> Seating {
  @next(hd, players, @places_of(players), players.map(each => each.position), elapsed, reach, delay)
}

// Plays some ticks of 100 ms, and returns each player's view.
fn Seating.play(edit self, players: [Player], ticks: Int = 1) -> List<Size> {
  for _ in 0..ticks { self = @after(players, 100ms) }
  @grouping.view_of
}

fn row(xs: [F64]) -> List<Player> { List.filled_by(xs.size, id => player(id, xs[id])) }

fn seated(players: [Player]) -> Seating { Seating.empty(hd).after(players, 0s) }

test "views merge when the delay is over, and not a tick before" {
  var seating = seated(row([0.0, 5000.0]))
  expect seating.play(row([0.0, 10.0]), 10) == [0, 1]
  expect seating.play(row([0.0, 10.0])) == [0, 0]
}

test "one tick apart starts the wait again" {
  var seating = seated(row([0.0, 5000.0]))
  _ = seating.play(row([0.0, 10.0]), 10)
  _ = seating.play(row([0.0, 5000.0]))
  expect seating.play(row([0.0, 10.0]), 10) == [0, 1]
  expect seating.play(row([0.0, 10.0])) == [0, 0]
}

test "a long tick in which players first fit doesn't count" {
  seating = seated(row([0.0, 5000.0])).after(row([0.0, 10.0]), 1h)
  expect seating.grouping.view_of == [0, 1]
}

test "players who only just fit neither split nor merge" {
  var together = seated(row([0.0, 10.0])), apart = seated(row([0.0, 5000.0]))
  expect together.play(row([0.0, 1700.0]), 50) == [0, 0]
  expect apart.play(row([0.0, 1700.0]), 50) == [0, 1]
}

test "to merge, players fit in nine tenths of the screen with both their margins" {
  (direction, limit) = each((Vec { x: 1.0, y: 0.0 }, 1528.0), (Vec { x: 0.0, y: 1.0 }, 772.0))
  for (distance, views) in [(limit + 0.5, 2), (limit - 0.5, 1)] {
    var seating = seated(row([0.0, 5000.0]))
    _ = seating.play([player(0, 0.0), Player { id: 1, position: direction.times(distance) }], 50)
    expect seating.grouping.panes.size == views
  }
}

test "two views that merge beside a third fit with their margins in nine tenths of their half" {
  var seating = seated(row([0.0, 5000.0, 9000.0]))
  expect seating.play(row([0.0, 664.5, 9000.0]), 50) == [0, 1, 2]
  expect seating.play(row([0.0, 663.5, 9000.0]), 11) == [0, 0, 1]
}

test "two views merge while a third stays away" {
  var seating = seated(row([0.0, 5000.0, 9000.0]))
  expect seating.play(row([0.0, 8900.0, 9000.0]), 11) == [0, 1, 1]
}

test "three views merge at once, though no two would fit in half the screen" {
  var seating = seated(row([0.0, 5000.0, 9000.0]))
  expect seating.play(row([0.0, 750.0, 1500.0]), 10) == [0, 1, 2]
  expect seating.play(row([0.0, 750.0, 1500.0])) == [0, 0, 0]
}

test "a merge waits while its new panes would split another view" {
  tall: List<Player> = [player(0, 0.0), player(1, 0.0, 800.0)]
  var seating = seated(tall + [player(2, 5000.0), player(3, 9000.0)])

  // Two views this far below each other would be stacked, and neither would be tall enough.
  below = [player(2, 5000.0, 20_000.0), player(3, 5010.0, 20_000.0)]
  expect seating.play(tall + below, 50) == [0, 0, 1, 2]
  expect seating.play([player(0, 0.0), player(1, 0.0, 10.0), below[0], below[1]]) == [0, 0, 1, 1]
}

test "a latecomer doesn't ride on the others' wait" {
  var seating = seated(row([0.0, 5000.0, 9000.0]))
  _ = seating.play(row([0.0, 10.0, 9000.0]), 5)
  expect seating.play(row([0.0, 10.0, 20.0]), 6) == [0, 0, 1]
  expect seating.play(row([0.0, 10.0, 20.0]), 5) == [0, 0, 0]
}

test "a fit in the whole screen doesn't count toward a merge into half of it" {
  var seating = seated(row([0.0, 5000.0, 9000.0]))
  _ = seating.play(row([0.0, 10.0, 9000.0]), 5)
  _ = seating.play(row([0.0, 1200.0, 1400.0]), 5)
  expect seating.play(row([0.0, 600.0, 1400.0])) == [0, 1, 2]
  expect seating.play(row([0.0, 600.0, 1400.0]), 5) == [0, 0, 0]
}

test "a player who leaves one friend for another changes views in one tick" {
  var seating = seated(row([0.0, 5000.0, 5010.0]))
  (first, second) = (player(0, 0.0), player(1, 10.0))
  expect seating.play([first, second, player(2, 10.0, 870.0)], 20) == [0, 1, 1]
  expect seating.play([first, second, player(2, 10.0, 890.0)]) == [0, 0, 1]
}

test "a wait follows the ids, in whatever order the players come" {
  var seating = seated([player(7, 0.0), player(3, 5000.0), player(5, 9000.0)])
  _ = seating.play([player(7, 0.0), player(3, 10.0), player(5, 9000.0)], 10)
  expect seating.play([player(5, 9000.0), player(3, 10.0), player(7, 0.0)]) == [0, 1, 1]
}

test "a newcomer joins the nearest view, and a view ends with its last player" {
  var seating = seated(row([0.0, 5000.0]))
  expect seating.play(row([0.0, 5000.0, 5100.0])) == [0, 1, 1]
  expect seating.play([player(2, 5100.0)]) == [0] and seating.grouping.panes == [hd]
}

test "a newcomer joins the view of a player who teleports beside them in the same tick" {
  var seating = seated(row([0.0, 5000.0]))
  expect seating.play(row([9000.0, 5000.0, 9010.0])) == [0, 1, 0]
}

test "panes don't swap when their players pass each other" {
  var seating = seated(row([0.0, 5000.0]))
  panes = seating.grouping.panes
  _ = seating.play(row([5000.0, 0.0]))
  expect seating.grouping.panes == panes
}

test "panes don't move when a player joins or leaves a view that goes on" {
  var seating = seated(row([0.0, 5000.0]))
  panes = seating.grouping.panes
  for players in [row([5000.0, 0.0, 10.0]), row([5000.0, 0.0])] {
    _ = seating.play(players)
    expect seating.grouping.panes == panes
  }
}
