// Decides which room a player counts as in. That can lag behind the one that they stand in, so that
// a fidget in a doorway doesn't swing the view back and forth.

import ./geometry { Bounds, Vec }
import ./level { Level }
import ./scene { room_at }

// Staying in a room for this long settles it, and coming back any sooner undoes a push.
const settle_time = 1s

pub type Presence {
  // The room that the camera goes by.
  pub readonly room: Bounds?,
  // Where the player last pushed on their dead zone or changed rooms, or where their shadow did if
  // it's in that room. If the room moves off this point, it's put back in.
  pub readonly last_stride: Vec,
  // The room that they stand in, and for how long they have.
  stands_in: Bounds?,
  stood_for: Duration = 0s,
  // The room that their latest change took them out of, if a push made it less than a second
  // ago.
  pushed_out_of: Bounds? = none,
  since_change: Duration = 0s,
  // Whether a stay during this jump has settled them in a room that their shadow isn't in.
  pub readonly has_left_shadow: Bool = false,
}
  claim if @stood_for >= 1s { @room == @stands_in }

pub fn Presence.starting_at(position: Vec, rooms: [Bounds]) -> Presence {
  claim identical(result.stands_in, room_at(position, rooms)) and result.stood_for == 0s
  claim identical(result.room, room_at(result.last_stride, rooms))

  room = room_at(position, rooms)
  Presence { room, last_stride: position, stands_in: room }
}

// Starts afresh, except that a stay goes on if the player is still in the same room.
pub fn Presence.teleported_to(self, position: Vec, level: Level, elapsed: Duration) -> Presence {
  spec here = room_at(position, level.rooms)

  claim identical(result.room, here) and identical(result.stands_in, here)
  claim identical(result.last_stride, position) and result.pushed_out_of is none
  claim if here is not none and here == @stands_in { result.stood_for == @stood_for + elapsed }
  claim if @stands_in is none { result.stood_for == 0s }
  claim if @stands_in is some(before) and level.rooms.has(before) and here != before {
    result.stood_for == 0s
  }

  fresh = Presence.starting_at(position, level.rooms)
  Presence { ..fresh, stood_for: @stay_in(fresh.stands_in, level, elapsed) }
}

// How long they've stood in the room, if that's where they stand on the next tick.
fn Presence.stay_in(self, room: Bounds?, level: Level, elapsed: Duration) -> Duration {
  if level.is_same_room(@stands_in, room) { @stood_for + elapsed } else { 0s }
}

// `shadow` is none unless the player is in a jump.
pub fn Presence.next(
  self,
  position: Vec,
  shadow: Vec?,
  is_push: Bool,
  level: Level,
  elapsed: Duration,
) -> Presence {
  spec here = room_at(position, level.rooms)
  spec shadow_is_elsewhere = shadow is some(point) and room_at(point, level.rooms) != here

  claim identical(result.stands_in, here)
  claim if result.room is some(outline) { level.rooms.has(outline) }
  claim if here is not none and here == @stands_in { result.stood_for == @stood_for + elapsed }
  claim if is_push and shadow is none { identical(result.room, here) }
  claim if (is_push or @room is none) and not shadow_is_elsewhere { result.room == here }

  // Stepping over a threshold starts the time again.
  claim if @stands_in is none { result.stood_for == 0s }
  claim if @stands_in is some(before) and level.rooms.has(before) and here != before {
    result.stood_for == 0s
  }

  // A short fidget changes nothing, unless it's back to the room that a push has just left. Nor
  // does a room that moves or appears over them, or a move of their own room that leaves them in
  // it.
  spec is_short_stay = not is_push and result.stood_for < 1s
  spec may_be_back = @since_change + elapsed < 1s
    and @pushed_out_of is some(left)
    and (here == left or not level.rooms.has(left))
  spec own = level.outline_of(@room)
  spec is_kept = own is some(outline) and (own == @room or outline.has(position))
  claim if is_short_stay and is_kept and not may_be_back { result.room == own }
  claim if is_short_stay
      and not may_be_back
      and own is some(outline)
      and outline.has(@last_stride) {
    result.room == own and identical(result.last_stride, @last_stride)
  }

  // A player who counts as in a room, and stands in it, keeps it however it moves.
  claim if here is not none and own == here { result.room == here }
  claim if here is some(outline) and level.is_new(outline) and own is none and @room == @stands_in {
    @room is none or result.room == here
  }

  // Only a second's stay takes a jumper to a room that their shadow isn't in.
  claim if shadow_is_elsewhere and result.stood_for < 1s and (is_kept or @room is none) {
    result.room == own
  }

  stands_in = room_at(position, level.rooms)
  stood_for = @stay_in(stands_in, level, elapsed)
  has_stayed = stood_for >= settle_time
  since_change = @since_change + elapsed
  pushed_out_of = if since_change < settle_time { latest(@pushed_out_of, level) } else { none }
  is_straight_back = pushed_out_of is not none and pushed_out_of == stands_in

  shadow_in = if shadow is some(point) { room_at(point, level.rooms) } else { stands_in }
  was_pushed = is_push and shadow_in == stands_in
  (held, stride) = if was_pushed {
    (none, position)
  } else {
    @held(shadow else position, position, stands_in, level)
  }

  (room, last_stride) = if shadow_in == stands_in {
    moves_on = held is none or (held != stands_in and (is_straight_back or has_stayed))
    if moves_on { (shadow_in, shadow else position) } else { (held, stride) }
  } else {
    if held != stands_in and has_stayed { (stands_in, position) } else { (held, stride) }
  }

  has_left_shadow = shadow is not none and room != shadow_in and (has_stayed or @has_left_shadow)
  next = Presence {
    room,
    last_stride,
    stands_in,
    stood_for,
    pushed_out_of,
    since_change,
    has_left_shadow,
  }

  if level.is_same_room(@room, room) { return next }

  Presence {
    ..next,
    pushed_out_of: if was_pushed { latest(@room, level) } else { none },
    since_change: 0s,
  }
}

// A room that has gone keeps its last outline, in case it comes back.
fn latest(room: Bounds?, level: Level) -> Bounds? { level.outline_of(room) else room }

// Returns the room that they count as in unless they move on, and their last stride in it. A room
// that goes, or moves away from them, leaves them in whichever now has that stride.
fn Presence.held(
  self,
  shadow: Vec,
  position: Vec,
  stands_in: Bounds?,
  level: Level,
) -> (Bounds?, Vec) {
  before = @room else return (none, @last_stride)
  if (level.outline_of(before) else @carried_to(stands_in, level)) is some(own) {
    if own.has(@last_stride) { return (own, @last_stride) }
    if own.has(shadow) { return (own, shadow) }
    if own.has(position) { return (own, position) }

    // They may have fidgeted over the threshold of a room that's going along beside them.
    nearest = position.kept_between(own.min, own.max)
    nearest_before = position.kept_between(before.min, before.max)
    has_moved_away =
      own != before and position.distance_to(nearest) > position.distance_to(nearest_before)
    if not has_moved_away { return (own, nearest) }
  }

  (room_at(@last_stride, level.rooms), @last_stride)
}

// A room may move too far in a tick to be known by its center. If they stood in it, it's the new
// outline that they stand in.
fn Presence.carried_to(self, stands_in: Bounds?, level: Level) -> Bounds? {
  now = try stands_in
  if @stands_in == @room and level.is_new(now) { now } else { none }
}
