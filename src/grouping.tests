const hd = Rect { x: 0, y: 0, width: 1920, height: 1080 }

// The whole screen holds players who are 1720 apart across it, and half of it 760.
const reach = Reach { min_zoom: 1.0, margin: 100.0 }

fn split(positions: [Vec]) -> Grouping {
  arrange(hd, positions.map(_ => 0), positions).split_to_fit(positions, reach)
}

fn views_in_a_row(xs: [F64]) -> List<Size> { split(xs.map(x => Vec { x, y: 0.0 })).view_of }

test views_in_a_row {
  []                           => []
  [0.0, 1720.0]                => [0, 0]
  [0.0, 1721.0]                => [0, 1]
  [0.0, 5000.0, 760.0]         => [0, 1, 0]
  [0.0, 5000.0, 761.0]         => [0, 1, 2]
  [0.0, 600.0, 1210.0, 1830.0] => [0, 0, 1, 1]
  [0.0, 900.0, 920.0, 1830.0]  => [0, 1, 1, 2]
}

test "players are parted along the axis that doesn't fit" {
  grouping = split([Vec { x: 0.0, y: 0.0 }, Vec { x: 1500.0, y: 0.0 }, Vec { x: 0.0, y: 1000.0 }])
  expect grouping.view_of == [0, 0, 1]
}

test "players who fit across a pane aren't parted across it, though they fill more of it that way" {
  grouping = split([Vec { x: 0.0, y: 0.0 }, Vec { x: 1700.0, y: 0.0 }, Vec { x: 0.0, y: 890.0 }])
  expect grouping.view_of == [0, 0, 1]
}

// The box around the players is near the pane's limits on both axes, and they're on its edges.
test "each split parts two players who didn't fit together" {
  (width, height) = each((1920, 1080), (1920, 540), (640, 1080))
  pane = Rect { x: 0, y: 0, width, height }
  limit = Vec { x: F64(width) - 200.0, y: F64(height) - 200.0 }
  size = limit.plus(Vec { x: each(-150.0, 0.0, 1.0, 150.0), y: each(-150.0, 0.0, 1.0, 150.0) })
  positions = [
    Vec { x: 0.0, y: 0.0 },
    Vec { x: size.x, y: size.y * each(0.0, 0.25, 0.75) },
    Vec { x: size.x * each(0.0, 0.25, 0.75), y: size.y },
  ]
  if size.x <= limit.x and size.y <= limit.y { return }

  halves = arrange(pane, [0, 0, 0], positions).split(0, positions, reach)
  expect halves.select(positions, 0).any(a => halves.select(positions, 1)
    .any(b => { (a.x - b.x).abs() > limit.x or (a.y - b.y).abs() > limit.y }))
}

test "players who stand together fit, however wide the margin" {
  points = [Vec { x: 3.0, y: 4.0 }, Vec { x: 3.0, y: 4.0 }]
  expect Reach { min_zoom: 1.0, margin: 1e6 }.holds(hd, points)
}

test "the margins take no more than half of a pane" {
  wide = Reach { min_zoom: 1.0, margin: 1e6 }
  expect wide.holds(hd, [Vec { x: 0.0, y: 0.0 }, Vec { x: 960.0, y: 540.0 }])
  beyond = each(Vec { x: 961.0, y: 0.0 }, Vec { x: 0.0, y: 541.0 })
  expect not wide.holds(hd, [Vec { x: 0.0, y: 0.0 }, beyond])
}

test "with no players, one view has the screen" { expect split([]).panes == [hd] }

test "each pair that shares a pane fits in it" (spots: List<(i16, i16)>) {
  positions = spots.first_items(40).map(((x, y)) => Vec { x: F64(x) / 8.0, y: F64(y) / 8.0 })
  grouping = split(positions)
  for a, first in positions {
    pane = grouping.panes[grouping.view_of[a]]
    for second in grouping.select(positions, grouping.view_of[a]) {
      expect first.x - second.x <= F64(pane.width) and first.y - second.y <= F64(pane.height)
    }
  }
}
