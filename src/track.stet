// Turns a player's raw positions into something steady to follow.

import ./geometry { Bounds, Vec }
import ./glide { Pace }
import ./micros { duration_of }
import ./presence { Presence }
import ./settings { Settings }

pub data Track {
  position: Vec,
  // The middle of the dead zone, which only moves when the player pushes on its edge.
  anchor: Vec,
  presence: Presence,
  // How far beyond the anchor to look.
  lead: Vec,
}

pub fn Track.starting_at(position: Vec, rooms: [Bounds]) -> Track {
  presence = Presence.starting_at(position, rooms)
  Track { position, anchor: position, presence, lead: Vec { x: 0.0, y: 0.0 } }
}

pub fn Track.ahead(self) -> Vec { @anchor.plus(@lead) }

pub fn Track.next(
  self,
  position: Vec,
  rooms: [Bounds],
  elapsed: Duration,
  settings: Settings,
) -> Track {
  anchor = @anchor.kept_near(position, settings.dead_zone)
  is_push = anchor != @anchor
  presence = @presence.next(position, is_push, rooms, elapsed)
  if elapsed == 0s { return Track { position, anchor, presence, lead: @lead } }

  // This is the anchor's speed and not the player's, so that a fidget has none.
  wanted = anchor.minus(@anchor)
    .times(duration_of(settings.look_ahead).float_seconds() / elapsed.float_seconds())
  kept = Pace.over(elapsed, duration_of(settings.ease_time)).kept
  lead = @lead.times(kept).plus(wanted.times(1.0 - kept))
  Track {
    position,
    anchor,
    presence,
    lead: lead.kept_near(Vec { x: 0.0, y: 0.0 }, settings.max_lead),
  }
}
