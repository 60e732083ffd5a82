// Works out how far points of interest pull on what a view wants to show.

import ./geometry { Bounds }
import ./scene { Interest }
import ./track { Track }

// Stretches the box around where the players are heading toward each interest, by its pull.
pub fn worth_seeing(ahead: Bounds, tracks: [Track], interests: [Interest]) -> Bounds {
  var stretched = ahead
  for interest in interests {
    edge = interest.position.kept_between(ahead.min, ahead.max)
    reached = edge.plus(interest.position.minus(edge).times(pull(interest, tracks)))
    stretched = stretched.union(Bounds.at(reached))
  }

  stretched
}

// From 0 to the interest's weight. It rises smoothly as the nearest player approaches.
fn pull(interest: Interest, tracks: [Track]) -> F64 {
  var distance = F64.infinity()
  for track in tracks {
    distance = min(distance, track.anchor.distance_to(interest.position))
  }

  if distance >= interest.radius { return 0.0 }

  nearness = min(2.0 * (1.0 - distance / interest.radius), 1.0)
  interest.weight * nearness * nearness * (3.0 - 2.0 * nearness)
}
