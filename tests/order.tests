// Checks that the order in which a game lists its players changes nothing that they see.

import ./helpers { Game, at, is_at, players_at }
import /camera { View }
import /src/scene { Player }
import /src/tiling { Rect }

test "a view lists its players in the scene's order" {
  var game = Game.empty()
  players = players_at([at(0), at(1), at(2)])
  game.players = [players[1], players[2], players[0]]
  game.tick(0s)
  expect game.view().players == [1, 2, 0]
}

fn player(id: Int, x: Int) -> Player { Player { id, position: at(x) } }

fn is_view(view: View, players: [Int], rect: Rect, x: Int, zoom: F64 = 1.5) -> Bool {
  view.players == players and view.rect == rect and is_at(view, at(x), zoom)
}

test "four players get the same three views, in whichever order they're listed" {
  var game = Game.empty()
  game.players = [player(1, 1300), player(2, 400), player(3, 2900), player(4, 3800)]
  if each(false, true) { game.players.reverse() }

  keeps_reversing = each(false, true)
  bottom_right = Rect { x: 640, y: 540, width: 1280, height: 540 }
  for tick in 1..=1000 {
    game.tick()
    views = game.views()
    pair = game.players.map(each => each.id).filter(id => id >= 3)
    expect views.size == 3
    expect is_view(views[0], [1], Rect { x: 640, y: 0, width: 1280, height: 540 }, 1300)
    expect is_view(views[1], [2], Rect { x: 0, y: 0, width: 640, height: 1080 }, 400)
    expect is_view(views[2], pair, bottom_right, 3350, 1280.0 / 1140.0)
    if keeps_reversing and tick % 50 == 0 { game.players.reverse() }
  }
}
