// Turns a player's raw positions into something steady to follow.

import ./geometry { Bounds, Vec }
import ./glide { Pace }
import ./micros { duration_of }
import ./settings { Settings }

pub data Track {
  position: Vec,
  // The middle of the dead zone, which only moves when the player pushes on its edge.
  anchor: Vec,
  // Where the player was when the anchor last moved. This decides their room, so that a fidget in a
  // doorway doesn't swing the view back and forth. While it's in no room, it follows every move.
  last_stride: Vec,
  // How far beyond the anchor to look.
  lead: Vec,
}

pub fn Track.starting_at(position: Vec) -> Track {
  Track { position, anchor: position, last_stride: position, lead: Vec { x: 0.0, y: 0.0 } }
}

pub fn Track.ahead(self) -> Vec { @anchor.plus(@lead) }

pub fn Track.next(
  self,
  position: Vec,
  rooms: [Bounds],
  elapsed: Duration,
  settings: Settings,
) -> Track {
  anchor = @anchor.kept_near(position, settings.dead_zone)
  keeps_room = anchor == @anchor and rooms.any(room => room.has(@last_stride))
  last_stride = if keeps_room { @last_stride } else { position }
  if elapsed == 0s { return Track { position, anchor, last_stride, lead: @lead } }

  // This is the anchor's speed and not the player's, so that a fidget has none.
  wanted = anchor.minus(@anchor)
    .times(duration_of(settings.look_ahead).float_seconds() / elapsed.float_seconds())
  kept = Pace.over(elapsed, duration_of(settings.ease_time)).kept
  lead = @lead.times(kept).plus(wanted.times(1.0 - kept))
  Track {
    position,
    anchor,
    last_stride,
    lead: lead.kept_near(Vec { x: 0.0, y: 0.0 }, settings.max_lead),
  }
}
