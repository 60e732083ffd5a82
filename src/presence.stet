// Decides which room a player counts as in. That can lag behind the one that they stand in, so that
// a fidget in a doorway doesn't swing the view back and forth.

import ./geometry { Bounds, Vec }
import ./level { Level }
import ./scene { room_at }

// Staying in a room for this long settles it, and coming back any sooner undoes a push.
const settle_time = 1s

pub type Presence {
  // The room that the camera goes by.
  pub readonly room: Bounds?,
  // Where the player last pushed on their dead zone or changed rooms, or where their shadow did if
  // it's in that room. If the room moves off this point, it's put back in.
  pub readonly last_stride: Vec,
  // The room that they stand in, and for how long they have.
  stands_in: Bounds?,
  stood_for: Duration = 0s,
  // The room that their latest change took them out of, if a push made it less than a second
  // ago.
  pushed_out_of: Bounds? = none,
  since_change: Duration = 0s,
  // Whether a stay during this jump has settled them in a room that their shadow isn't in.
  pub readonly has_left_shadow: Bool = false,
}
  claim if @stood_for >= 1s { @room == @stands_in }

pub fn Presence.starting_at(position: Vec, rooms: [Bounds]) -> Presence {
  claim identical(result.stands_in, room_at(position, rooms)) and result.stood_for == 0s
  claim identical(result.room, room_at(result.last_stride, rooms))

  room = room_at(position, rooms)
  Presence { room, last_stride: position, stands_in: room }
}

// Starts afresh, except that a stay goes on if the player is still in the same room.
pub fn Presence.teleported_to(self, position: Vec, level: Level, elapsed: Duration) -> Presence {
  spec here = room_at(position, level.rooms)

  claim identical(result.room, here) and identical(result.stands_in, here)
  claim identical(result.last_stride, position) and result.pushed_out_of is none
  claim if here is not none and here == @stands_in { result.stood_for == @stood_for + elapsed }
  claim if @stands_in is none { result.stood_for == 0s }
  claim if @stands_in is some(before) and level.rooms.has(before) and here != before {
    result.stood_for == 0s
  }

  fresh = Presence.starting_at(position, level.rooms)
  Presence { ..fresh, stood_for: @stay_in(fresh.stands_in, level, elapsed) }
}

// How long they've stood in the room, if that's where they stand on the next tick.
fn Presence.stay_in(self, room: Bounds?, level: Level, elapsed: Duration) -> Duration {
  if level.is_same_room(@stands_in, room) { @stood_for + elapsed } else { 0s }
}

// `shadow` is none unless the player is in a jump.
pub fn Presence.next(
  self,
  position: Vec,
  shadow: Vec?,
  is_push: Bool,
  level: Level,
  elapsed: Duration,
) -> Presence {
  spec here = room_at(position, level.rooms)
  spec shadow_is_elsewhere = shadow is some(point) and room_at(point, level.rooms) != here

  claim identical(result.stands_in, here)
  claim if result.room is some(outline) { level.rooms.has(outline) }
  claim if here is not none and here == @stands_in { result.stood_for == @stood_for + elapsed }
  claim if (is_push or @room is none) and not shadow_is_elsewhere { identical(result.room, here) }

  // Stepping over a threshold starts the time again.
  claim if @stands_in is none { result.stood_for == 0s }
  claim if @stands_in is some(before) and level.rooms.has(before) and here != before {
    result.stood_for == 0s
  }

  // A short fidget changes nothing, unless it's back to the room that a push has just left. Nor
  // does a room that moves or appears over them, or a move of their own room that leaves them in
  // it.
  spec is_short_stay = not is_push and result.stood_for < 1s
  spec may_be_back = @since_change + elapsed < 1s
    and @pushed_out_of is some(left)
    and (here == left or not level.rooms.has(left))
  spec own = level.outline_of(@room)
  spec is_kept = own is some(outline) and (own == @room or outline.has(position))
  claim if is_short_stay and is_kept and not may_be_back { result.room == own }
  claim if is_short_stay
      and not may_be_back
      and own is some(outline)
      and outline.has(@last_stride) {
    result.room == own and identical(result.last_stride, @last_stride)
  }

  // A player who counts as in a room, and stands in it, keeps it however it moves.
  claim if here is not none and own == here { result.room == here }
  claim if here is some(outline) and level.is_new(outline) and own is none and @room == @stands_in {
    @room is none or result.room == here
  }

  // Only a second's stay takes a jumper to a room that their shadow isn't in.
  claim if shadow_is_elsewhere and result.stood_for < 1s and (is_kept or @room is none) {
    result.room == own
  }

  now = Whereabouts.of(position, shadow, level.rooms)
  stood_for = @stay_in(now.stands_in, level, elapsed)
  since_change = @since_change + elapsed
  just_left = if since_change < settle_time { level.latest_outline(@pushed_out_of) } else { none }
  ways = Ways {
    by_push: is_push and now.is_with_shadow(),
    by_coming_back: just_left is not none and just_left == now.stands_in and now.is_with_shadow(),
    by_stay: stood_for >= settle_time,
    from_no_room: now.is_with_shadow(),
  }

  hold = @next_hold(now, ways, level)
  has_left_shadow =
    shadow is not none and hold.room != now.shadow_in and (ways.by_stay or @has_left_shadow)
  next = Presence {
    room: hold.room,
    last_stride: hold.stride,
    stands_in: now.stands_in,
    stood_for,
    pushed_out_of: just_left,
    since_change,
    has_left_shadow,
  }

  if level.is_same_room(@room, hold.room) { return next }

  // Only a change that a push made can be undone by coming straight back.
  pushed_out_of = if ways.by_push { level.latest_outline(@room) } else { none }
  Presence { ..next, pushed_out_of, since_change: 0s }
}

// Where a player and their shadow are on a tick. Those only differ during a jump.
type Whereabouts { position: Vec, shadow: Vec, stands_in: Bounds?, shadow_in: Bounds? }

fn Whereabouts.of(position: Vec, jump_shadow: Vec?, rooms: [Bounds]) -> Whereabouts {
  stands_in = room_at(position, rooms)
  shadow = jump_shadow
    else return Whereabouts { position, shadow: position, stands_in, shadow_in: stands_in }

  Whereabouts { position, shadow, stands_in, shadow_in: room_at(shadow, rooms) }
}

fn Whereabouts.is_with_shadow(self) -> Bool { @shadow_in == @stands_in }

// The four ways of changing to the room that a player stands in, and which are open on this tick.
// Only a stay is open to a jumper whose shadow is in another room.
type Ways { by_push: Bool, by_coming_back: Bool, by_stay: Bool, from_no_room: Bool }

// The room that a player counts as in, and their last stride in it.
type Hold { room: Bounds?, stride: Vec }

fn Presence.next_hold(self, now: Whereabouts, ways: Ways, level: Level) -> Hold {
  stride = if now.is_with_shadow() { now.shadow } else { now.position }
  entered = Hold { room: now.stands_in, stride }
  if ways.by_push { return entered }

  held = @held(now, level)
  if ways.from_no_room and held.room is none { return entered }
  if (ways.by_coming_back or ways.by_stay) and held.room != now.stands_in { return entered }
  held
}

// What they keep unless they change rooms. A room that goes, or moves away from them, leaves them
// in whichever now has their last stride.
fn Presence.held(self, now: Whereabouts, level: Level) -> Hold {
  before = @room else return Hold { room: none, stride: @last_stride }
  rider_in = if @stands_in == @room { now.stands_in } else { none }
  if level.outline_with_rider(before, rider_in) is some(own)
      and @stride_in(own, before, now) is some(stride) {
    return Hold { room: own, stride }
  }

  Hold { room: room_at(@last_stride, level.rooms), stride: @last_stride }
}

// Finds their stride in a room whose outline was `before`, or none if it has moved away from them.
fn Presence.stride_in(self, own: Bounds, before: Bounds, now: Whereabouts) -> Vec? {
  points = [@last_stride, now.shadow, now.position]
  if points.first_where(point => own.has(point)) is some(point) { return point }

  // They may have fidgeted over the threshold of a room that's going along beside them.
  has_moved_away =
    own != before and own.distance_to(now.position) > before.distance_to(now.position)
  if has_moved_away { none } else { own.nearest_to(now.position) }
}
