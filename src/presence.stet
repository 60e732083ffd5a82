// Decides which room a player counts as in. That can lag behind the one that they stand in, so that
// a fidget in a doorway doesn't swing the view back and forth.

import ./geometry { Bounds, Vec }
import ./scene { room_at }

// Staying in a room for this long settles it, and coming back any sooner undoes a push.
const settle_time = 1s

pub type Presence {
  // The room that the camera goes by.
  pub readonly room: Bounds?,
  // Where the player last pushed on their dead zone or changed rooms, or where their shadow did if
  // it's in that room. Rooms have no ids, so `room` is found from this in each scene. While it's in
  // no room, it follows every move.
  pub readonly last_stride: Vec,
  // The room that they stand in, and for how long they have.
  stands_in: Bounds?,
  stood_for: Duration = 0s,
  // The room that their latest change took them out of, if a push made it.
  pushed_out_of: Bounds? = none,
  since_change: Duration = 0s,
  // Whether a stay during this jump has settled them in a room that their shadow isn't in.
  pub readonly has_left_shadow: Bool = false,
}
  claim if @stood_for >= 1s { @room == @stands_in }

pub fn Presence.starting_at(position: Vec, rooms: [Bounds]) -> Presence {
  claim identical(result.stands_in, room_at(position, rooms)) and result.stood_for == 0s
  claim identical(result.room, room_at(result.last_stride, rooms))

  room = room_at(position, rooms)
  Presence { room, last_stride: position, stands_in: room }
}

// Starts afresh, except that a stay goes on if the player is still in the same room.
pub fn Presence.teleported_to(self, position: Vec, rooms: [Bounds], elapsed: Duration) -> Presence {
  spec here = room_at(position, rooms)

  claim identical(result.room, here) and identical(result.stands_in, here)
  claim identical(result.last_stride, position) and result.pushed_out_of is none
  claim if here is not none and here == @stands_in { result.stood_for == @stood_for + elapsed }
  claim if @stands_in is none { result.stood_for == 0s }
  claim if @stands_in is some(before) and rooms.has(before) and here != before {
    result.stood_for == 0s
  }

  fresh = Presence.starting_at(position, rooms)
  Presence { ..fresh, stood_for: @stay_in(fresh.stands_in, rooms, elapsed) }
}

// How long they've stood in the room, if that's where they stand on the next tick.
fn Presence.stay_in(self, room: Bounds?, rooms: [Bounds], elapsed: Duration) -> Duration {
  if is_same_room(@stands_in, room, rooms) { @stood_for + elapsed } else { 0s }
}

// `shadow` is none unless the player is in a jump.
pub fn Presence.next(
  self,
  position: Vec,
  shadow: Vec?,
  is_push: Bool,
  rooms: [Bounds],
  elapsed: Duration,
) -> Presence {
  spec here = room_at(position, rooms)
  spec shadow_is_elsewhere = shadow is some(point) and room_at(point, rooms) != here

  claim identical(result.stands_in, here)
  claim identical(result.room, room_at(result.last_stride, rooms))
  claim if here is not none and here == @stands_in { result.stood_for == @stood_for + elapsed }
  claim if is_push and shadow is none { identical(result.room, here) }
  claim if is_push and not shadow_is_elsewhere { result.room == here }

  // Stepping over a threshold starts the time again.
  claim if @stands_in is none { result.stood_for == 0s }
  claim if @stands_in is some(before) and rooms.has(before) and here != before {
    result.stood_for == 0s
  }

  // A short fidget changes nothing, unless it's back to the room that a push has just left.
  spec is_short_fidget = not is_push and result.stood_for < 1s
  spec room_is_still_there = @room is not none and room_at(@last_stride, rooms) == @room
  spec may_be_back = @since_change + elapsed < 1s
    and @pushed_out_of is some(left)
    and (here == left or not rooms.has(left))
  claim if is_short_fidget and room_is_still_there and not may_be_back {
    result.room == @room and identical(result.last_stride, @last_stride)
  }

  // Only a second's stay takes a jumper to a room that their shadow isn't in.
  claim if shadow_is_elsewhere and result.stood_for < 1s and room_at(@last_stride, rooms) == @room {
    result.room == @room
  }

  stands_in = room_at(position, rooms)
  stood_for = @stay_in(stands_in, rooms, elapsed)
  since_change = @since_change + elapsed
  is_straight_back = since_change < settle_time and is_same_room(@pushed_out_of, stands_in, rooms)
  has_stayed = stood_for >= settle_time

  shadow_in = if shadow is some(point) { room_at(point, rooms) } else { stands_in }
  (room, last_stride) = if shadow_in == stands_in {
    held = if is_push { none } else { room_at(@last_stride, rooms) }
    moves_on = held is none or (held != stands_in and (is_straight_back or has_stayed))
    if moves_on { (shadow_in, shadow else position) } else { (held, @last_stride) }
  } else {
    stride = @stride_in_own_room(shadow else position, position, rooms)
    held = room_at(stride, rooms)
    if held != stands_in and has_stayed { (stands_in, position) } else { (held, stride) }
  }

  has_left_shadow = shadow is not none and room != shadow_in and (has_stayed or @has_left_shadow)
  next = Presence { ..self, room, last_stride, stands_in, stood_for, since_change, has_left_shadow }
  if is_same_room(@room, room, rooms) { return next }

  was_pushed = is_push and shadow_in == stands_in
  Presence { ..next, pushed_out_of: if was_pushed { @room } else { none }, since_change: 0s }
}

// Returns a point that's still in the room that a jumper counts as in. That's their last stride,
// unless the game has moved the room off it.
fn Presence.stride_in_own_room(self, shadow: Vec, position: Vec, rooms: [Bounds]) -> Vec {
  for point in [@last_stride, shadow, position] {
    room = room_at(point, rooms)
    if room == @room or is_same_room(@room, room, rooms) { return point }
  }

  @last_stride
}

// Whether a room of an earlier scene is this one of `rooms`. A game may move or resize a room, so
// an outline that's gone lives on in a new one if each has the other's center.
fn is_same_room(earlier: Bounds?, current: Bounds?, rooms: [Bounds]) -> Bool {
  before = earlier else return false
  now = current else return false
  before == now or (now.has(before.center()) and before.has(now.center()) and not rooms.has(before))
}
