// Turns a player's raw positions into something steady to follow.

import ./geometry { Bounds, Vec }
import ./glide { Pace }
import ./level { Level }
import ./micros { duration_of }
import ./presence { Presence }
import ./scene { Player }
import ./settings { Settings }
import ./stance { Phase, Stance }

// What a player's shadow did on a tick. Joining or teleporting counts as a push.
pub type Move = still | fidget | push

pub data Track {
  position: Vec,
  stance: Stance,
  // The middle of the dead zone, which only moves when the shadow pushes on its edge, or at a
  // landing.
  anchor: Vec,
  presence: Presence,
  // How far beyond the anchor to look.
  lead: Vec,
  move: Move,
}

pub fn Track.starting_as(player: Player, rooms: [Bounds]) -> Track {
  proved require player.position.is_in_world()

  position = player.position
  Track {
    position,
    stance: Stance.starting_as(player),
    anchor: position,
    presence: Presence.starting_at(position, rooms),
    lead: Vec { x: 0.0, y: 0.0 },
    move: :push,
  }
}

pub fn Track.ahead(self) -> Vec { @anchor.plus(@lead) }

// The point of their room that a view's edges have to take in. It's their last stride, unless a
// jump has left that outside the dead zone, and then it's as near as the room allows.
pub fn Track.foothold(self, dead_zone: Vec) -> Vec {
  stride = @presence.last_stride
  room = @presence.room else return stride
  if @anchor.kept_near(stride, dead_zone) == @anchor { return stride }

  stride.kept_near(@anchor, dead_zone).kept_between(room.min, room.max)
}

pub fn Track.next(
  self,
  player: Player,
  level: Level,
  elapsed: Duration,
  settings: Settings,
) -> Track {
  proved require player.position.is_in_world()

  claim if not player.teleported { identical(result.stance, @stance.next(player, settings)) }
  claim if @stance.phase == :flight and not player.airborne { result.anchor.y == player.position.y }

  // Nothing of the move, or of what came before it, is left to shift the view after a teleport.
  claim if player.teleported {
    identical(result.anchor, player.position)
      and result.lead == Vec { x: 0.0, y: 0.0 }
      and identical(result.stance.shadow, player.position)
      and result.stance.phase == if player.airborne { Phase.flight } else { Phase.ground }
  }

  claim if player.teleported {
    identical(result.presence, @presence.teleported_to(player.position, level, elapsed))
  }

  position = player.position
  if player.teleported {
    presence = @presence.teleported_to(position, level, elapsed)
    return Track { ..Track.starting_as(player, level.rooms), presence }
  }

  stance = @stance.next(player, settings)
  var anchor = @anchor.kept_near(stance.shadow, settings.dead_zone)
  var lead = @lead_toward(anchor, elapsed, settings)

  is_new_level = stance.phase == :ground
    and (@stance.phase == :flight or (@stance.phase == :jump and anchor.y != @anchor.y))
  if is_new_level { (anchor.y, lead.y) = (position.y, 0.0) }

  is_push = is_new_level or anchor != @anchor
  presence = @presence.next(position, stance.jump_shadow(), is_push, level, elapsed)
  move: Move = if is_push {
    :push
  } else if stance.shadow == @stance.shadow {
    :still
  } else {
    :fidget
  }

  Track { position, stance, anchor, presence, lead: limited(lead, stance.phase, settings), move }
}

fn limited(lead: Vec, phase: Phase, settings: Settings) -> Vec {
  limit = settings.max_lead
  down = if phase == :flight { settings.fall_lead } else { limit.y }
  lead.kept_between(Vec { x: 0.0, y: 0.0 }.minus(limit), Vec { x: limit.x, y: down })
}

// Returns the look-ahead, before its limits, once the dead zone has moved to `anchor`.
fn Track.lead_toward(self, anchor: Vec, elapsed: Duration, settings: Settings) -> Vec {
  if elapsed == 0s { return @lead }

  // This is the anchor's speed and not the player's, so that a fidget has none.
  wanted = anchor.minus(@anchor)
    .times(duration_of(settings.look_ahead).float_seconds() / elapsed.float_seconds())
  kept = Pace.over(elapsed, duration_of(settings.ease_time)).kept
  @lead.times(kept).plus(wanted.times(1.0 - kept))
}
