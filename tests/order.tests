// Checks that the order in which a game lists its players changes nothing that they see.

import /camera { Camera, View }
import /src/geometry { Vec }
import /src/scene { Scene }
import /src/seating { Player }
import /src/settings { Settings }
import /src/tiling { Rect }

fn player(id: Int, x: Int) -> Player { Player { id, position: Vec { x: F64(x), y: 0.0 } } }

fn is_view(view: View, players: [Int], rect: Rect, x: F64, zoom: F64) -> Bool {
  view.players == players
    and view.rect == rect
    and view.center.distance_to(Vec { x, y: 0.0 }) < 0.01
    and (view.zoom - zoom).abs() < 0.01
}

test "four players get the same three views, in whichever order they're listed" {
  var camera = Camera(Settings {})
  var players: List<Player> = [player(1, 1300), player(2, 400), player(3, 2900), player(4, 3800)]
  if each(false, true) { players.reverse() }

  keeps_reversing = each(false, true)
  for tick in 1..=1000 {
    views = camera.tick(Scene { width: 1920, height: 1080, players }, 10ms.micros())
    pair = players.map(each => each.id).filter(id => id >= 3)
    expect views.size == 3
    expect is_view(views[0], [1], Rect { x: 640, y: 0, width: 1280, height: 540 }, 1300.0, 1.5)
    expect is_view(views[1], [2], Rect { x: 0, y: 0, width: 640, height: 1080 }, 400.0, 1.5)
    expect is_view(views[2], pair, Rect { x: 640, y: 540, width: 1280, height: 540 }, 3350.0, 1.12)
    if keeps_reversing and tick % 50 == 0 { players.reverse() }
  }
}
