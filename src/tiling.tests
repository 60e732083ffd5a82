const hd = Rect { x: 0, y: 0, width: 1920, height: 1080 }

fn at(x: F64, y: F64) -> Vec { Vec { x, y } }

fn rect(x: Pixels, y: Pixels, width: Pixels, height: Pixels) -> Rect {
  Rect { x, y, width, height }
}

test "one view has the whole screen" { expect tile(hd, [at(5.0, 5.0)]) == [hd] }

test "two views lie as their players do" {
  expect tile(hd, [at(3000.0, 0.0), at(0.0, 900.0)])
    == [rect(960, 0, 960, 1080), rect(0, 0, 960, 1080)]
  expect tile(hd, [at(900.0, 0.0), at(0.0, 3000.0)])
    == [rect(0, 0, 1920, 540), rect(0, 540, 1920, 540)]
}

test "three views have the same area" {
  expect tile(hd, [at(9.0, 9.0), at(0.0, 0.0), at(5.0, 0.0)])
    == [rect(640, 540, 1280, 540), rect(0, 0, 640, 1080), rect(640, 0, 1280, 540)]
}

test "four views are quarters, even of players in a row" {
  panes = tile(hd, [at(0.0, 0.0), at(1.0, 0.0), at(2.0, 0.0), at(3.0, 0.0)])
  expect panes.all(pane => pane.width == 960 and pane.height == 540)
}

test "each pixel of a small screen is painted once" {
  screen = rect(0, 0, each(1..10), each(1, 2, 7, 9))
  for count in 1..=screen.most_panes() {
    var coats = List.filled(screen.width * screen.height, 0)
    for pane in tile(screen, List.filled_by(count, i => at(F64(i % 2), F64(i % 3)))) {
      for y in pane.y..pane.y + pane.height {
        for x in pane.x..pane.x + pane.width { coats[y * screen.width + x] += 1 }
      }
    }

    expect coats.all(n => n == 1)
  }
}
