// Tells a jump, which the camera sits out, from a flight, which it follows.

import ./geometry { Vec }
import ./seating { Player }
import ./settings { Settings }

pub type Phase = ground | jump | flight

pub type Stance {
  pub readonly phase: Phase,
  // What the camera follows: the player's position, but in a jump with their footing as its y.
  pub readonly shadow: Vec,
}

pub fn Stance.starting_as(player: Player) -> Stance {
  Stance { phase: if player.airborne { :flight } else { :ground }, shadow: player.position }
}

pub fn Stance.next(self, player: Player, settings: Settings) -> Stance {
  position = player.position
  if not player.airborne { return Stance { phase: :ground, shadow: position } }

  footing = @shadow.y
  is_near_footing = -settings.jump_height <= position.y - footing <= settings.dead_zone.y
  if @phase != :flight and is_near_footing {
    Stance { phase: :jump, shadow: Vec { x: position.x, y: footing } }
  } else {
    Stance { phase: :flight, shadow: position }
  }
}

pub fn Stance.jump_shadow(self) -> Vec? {
  if @phase == :jump { @shadow } else { none }
}
