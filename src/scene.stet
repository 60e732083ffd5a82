// What the game sends each tick.

import ./geometry { Bounds, Vec, is_length }
import ./tiling { Rect, max_pixels }

pub type PlayerId = Int

pub data Player {
  id: PlayerId,
  position: Vec,
  // Whether they're jumping or falling. A ladder, a lift or water counts as ground.
  airborne: Bool = false,
  // Set this for the one tick on which the game has put them somewhere new, as at a respawn.
  teleported: Bool = false,
}

// Something worth showing, such as a boss or a lever.
pub data Interest {
  position: Vec,
  // Its pull starts when a player is this near, and is full at half of that.
  radius: F64,
  // From 0 to 1. At 1, its full pull has it framed like a player, if the view has room for
  // it and for all the others that pull, and would show no more outside its rooms.
  weight: F64,
}

// The camera keeps no pointer into this. Coordinates are from -1e9 to 1e9.
pub data Scene {
  // The screen's size in pixels, from 1 to 1,000,000. It may change between ticks.
  width: Int,
  height: Int,
  // Everyone who's playing now, in any order.
  players: [Player],
  // The rooms' outlines, in any order. They may touch or overlap, and a player is in the smallest
  // that has them.
  rooms: [Bounds] = [],
  interests: [Interest] = [],
}

// Why a tick was refused. A number is an index into one of the scene's lists.
pub type BadTick =
  | negative_time
  | bad_screen
  // There are more players than pixels on the screen's shorter side, so not all could have a view.
  | too_many_players
  // This player has the id of an earlier one.
  | repeated_id(Size)
  | bad_player(Size)
  // A corner is out of range, or `min` isn't above and to the left of `max`.
  | bad_room(Size)
  | bad_interest(Size)

pub spec fn is_valid(scene: Scene) -> Bool {
  1 <= scene.width <= max_pixels
    and 1 <= scene.height <= max_pixels
    and scene.players.size <= min(scene.width, scene.height)
    and have_different_ids(scene.players)
    and scene.players.all(player => player.position.is_in_world())
    and scene.rooms.all(room => is_room(room))
    and scene.interests.all(interest => is_interest(interest))
}

// Tests everything in the scene, and returns its screen.
pub fn Scene.check(self) -> Rect fails BadTick {
  claim succeeds == is_valid(self)
  claim if succeeds {
    result == Rect { x: 0, y: 0, width: @width, height: @height }
  }

  if not (1 <= @width <= max_pixels and 1 <= @height <= max_pixels) { fail :bad_screen }
  screen = Rect { x: 0, y: 0, width: @width, height: @height }
  if @players.size > screen.most_panes() { fail :too_many_players }

  for index, player in @players {
    if not player.position.is_in_world() { fail :bad_player(index) }
    if @players[..index].any(earlier => earlier.id == player.id) { fail :repeated_id(index) }
  }

  if @rooms.find_where(room => not is_room(room)) is some(index) { fail :bad_room(index) }
  if @interests.find_where(each => not is_interest(each)) is some(index) {
    fail :bad_interest(index)
  }

  screen
}

// Ties are settled by a player's place in the list, so the camera always lists them the same way.
pub fn Scene.players_by_id(self) -> List<Player> {
  claim is_permutation(result, @players)
  claim if have_different_ids(@players) { have_rising_ids(result) }

  @players.sorted_by(player => player.id)
}

pub spec fn have_different_ids(players: [Player]) -> Bool {
  every a in 0..players.size, b in 0..a { players[a].id != players[b].id }
}

pub spec fn have_rising_ids(players: [Player]) -> Bool {
  every a in 0..players.size, b in 0..a { players[b].id < players[a].id }
}

fn is_room(room: Bounds) -> Bool {
  room.min.is_in_world() and room.max.is_in_world() and room.width() > 0.0 and room.height() > 0.0
}

fn is_interest(interest: Interest) -> Bool {
  interest.position.is_in_world() and is_length(interest.radius) and 0.0 <= interest.weight <= 1.0
}

// Returns the smallest room that has the point.
pub fn room_at(point: Vec, rooms: [Bounds]) -> Bounds? {
  claim (result is none) == rooms.all(room => not room.has(point))
  claim if result is some(room) { room.has(point) and rooms.has(room) }

  rooms.filter(room => room.has(point)).min_by(rank)
}

// The smallest room comes first. Its corners settle a tie, so that the list's order doesn't.
fn rank(room: Bounds) -> (F64, F64, F64, F64) {
  (room.width() * room.height(), room.min.x, room.min.y, room.max.x)
}
