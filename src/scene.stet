// What the game sends each tick.

import ./seating { Player }
import ./tiling { Rect, max_pixels }

// The camera keeps no pointer into this. Coordinates are from -1e9 to 1e9.
pub data Scene {
  // The screen's size in pixels, from 1 to 1,000,000. It may change between ticks.
  width: Int,
  height: Int,
  // Everyone who's playing now, in any order.
  players: [Player],
}

// Why a tick was refused. A number is an index into one of the scene's lists.
pub type BadTick =
  | negative_time
  | bad_screen
  // There are more players than pixels on the screen's shorter side, so not all could have a view.
  | too_many_players
  // This player has the id of an earlier one.
  | repeated_id(Size)
  | bad_player(Size)

// Tests everything in the scene, and returns its screen.
pub fn Scene.check(self) -> Rect fails BadTick {
  if not (1 <= @width <= max_pixels and 1 <= @height <= max_pixels) { fail :bad_screen }
  screen = Rect { x: 0, y: 0, width: @width, height: @height }
  if @players.size > screen.most_panes() { fail :too_many_players }

  for index, player in @players {
    if not player.position.is_in_world() { fail :bad_player(index) }
    if @players[..index].any(earlier => earlier.id == player.id) { fail :repeated_id(index) }
  }

  screen
}
