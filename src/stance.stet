// Tells a jump, which the camera sits out, from a flight, which it follows.

import ./geometry { Vec }
import ./scene { Player }
import ./settings { Settings }

pub type Phase = ground | jump | flight

pub type Stance {
  pub readonly phase: Phase,
  // What the camera follows: the player's position, but in a jump with their footing as its y.
  pub readonly shadow: Vec,
}
  claim @shadow.is_in_world()

pub fn Stance.starting_as(player: Player) -> Stance {
  proved require player.position.is_in_world()

  claim result.phase == if player.airborne { Phase.flight } else { Phase.ground }
  claim identical(result.shadow, player.position)

  Stance { phase: if player.airborne { :flight } else { :ground }, shadow: player.position }
}

pub fn Stance.next(self, player: Player, settings: Settings) -> Stance {
  proved require player.position.is_in_world()

  // A jump lasts while they stay within both limits, and a flight until they land.
  spec drop = player.position.y - @shadow.y
  claim (result.phase == :ground) == not player.airborne
  claim (result.phase == :jump)
    == (player.airborne
      and @phase != :flight
      and -drop <= settings.jump_height
      and drop <= settings.dead_zone.y)

  // A shadow keeps its height throughout a jump, so that's still the one it had on the ground.
  claim identical(result.shadow.x, player.position.x)
  claim identical(
    result.shadow.y,
    if result.phase == :jump { @shadow.y } else { player.position.y },
  )

  position = player.position
  if not player.airborne { return Stance { phase: :ground, shadow: position } }

  footing = @shadow.y
  is_near_footing = -settings.jump_height <= position.y - footing <= settings.dead_zone.y
  if @phase != :flight and is_near_footing {
    Stance { phase: :jump, shadow: Vec { x: position.x, y: footing } }
  } else {
    Stance { phase: :flight, shadow: position }
  }
}

pub fn Stance.jump_shadow(self) -> Vec? {
  if @phase == :jump { @shadow } else { none }
}
