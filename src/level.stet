// Follows rooms from one scene to the next. They have no ids, and a game may move or resize them.

import ./geometry { Bounds }

// The outlines of this tick's rooms, and of the last one's.
pub data Level { rooms: [Bounds], earlier: [Bounds] }

pub fn Level.is_new(self, outline: Bounds) -> Bool { not @earlier.has(outline) }

// Returns the outline that an earlier room has now, or none if it has gone. One that's no longer in
// the scene lives on in the nearest new one, of those where each has the other's center.
pub fn Level.outline_of(self, room: Bounds?) -> Bounds? {
  claim if room is some(before) and @rooms.has(before) { identical(result, room) }
  claim (result is not none)
    == (room is some(before) and @rooms.any(now => now == before or @may_have_become(before, now)))
  claim if result is some(now) {
    @rooms.has(now) and room is some(before) and (now == before or @may_have_become(before, now))
  }

  before = try room
  if @rooms.has(before) { return before }

  // The corners settle a tie, so that the list's order doesn't.
  @rooms.filter(now => @may_have_become(before, now)).min_by(now => {
    shift = now.min.distance_to(before.min) + now.max.distance_to(before.max)
    (shift, now.min.x, now.min.y, now.max.x, now.max.y)
  })
}

// A room may move too far in a tick to be known by its center. So given the outline that a player
// who was riding it now stands in, this takes that for the room, if it's new.
pub fn Level.outline_with_rider(self, room: Bounds, rider_in: Bounds?) -> Bounds? {
  if @outline_of(room) is some(outline) { return outline }
  if @is_new(try rider_in) { rider_in } else { none }
}

// A room that has gone keeps its last outline, in case it comes back.
pub fn Level.latest_outline(self, room: Bounds?) -> Bounds? { @outline_of(room) else room }

fn Level.may_have_become(self, before: Bounds, now: Bounds) -> Bool {
  now.has(before.center()) and before.has(now.center()) and @is_new(now)
}

// Whether an earlier room is this one of the present ones.
pub fn Level.is_same_room(self, earlier: Bounds?, current: Bounds?) -> Bool {
  current is not none and (earlier == current or @outline_of(earlier) == current)
}
