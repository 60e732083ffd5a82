// Compares resting views with those of the same scene with no points of interest.

import random
import ./edges { share_outdoors }
import /camera { Camera, View }
import /src/geometry { Bounds, Vec }
import /src/scene { Interest, Scene }
import /src/seating { Player }
import /src/settings { Settings }

fn at(x: Int, y: Int) -> Vec { Vec { x: F64(x), y: F64(y) } }

fn point_near(center: Vec, reach: Int, edit rng: random.Rng) -> Vec {
  center.plus(at(rng.between(-reach, reach), rng.between(-reach, reach) / 2))
}

// The rooms may overlap, or have gaps between them.
fn room_around(point: Vec, edit rng: random.Rng) -> Bounds {
  Bounds {
    min: point.minus(at(rng.between(1, 1200), rng.between(1, 700))),
    max: point.plus(at(rng.between(1, 1200), rng.between(1, 700))),
  }
}

fn resting_views(scene: Scene, settings: Settings) -> List<View> {
  var camera = Camera(settings)
  camera.tick(scene, 0)
}

test "points of interest never add to the share of a view that's outside its rooms" (seed: u32) {
  var rng = random.new(seed)
  settings = Settings { margin: each(0.0, 120.0) }
  for _ in 0..50 {
    var players = List<Player>(), rooms = List<Bounds>(), interests = List<Interest>()
    for id in 0..rng.between(1, 4) {
      position = point_near(at(0, 0), 800, edit rng)
      players.push(Player { id, position })
      rooms.push(room_around(position, edit rng))
      lever = point_near(position, 1500, edit rng)
      interests.push(Interest { position: lever, radius: 2000.0, weight: rng.float() })
    }

    rooms.push(room_around(at(0, 0), edit rng))
    scene = Scene { width: 1920, height: 1080, players, rooms }
    plain = resting_views(scene, settings)
    for index, view in resting_views(Scene { ..scene, interests }, settings) {
      positions = view.players.map(id => players[id].position)
      outdoors = share_outdoors(view, positions, rooms) else panic("each player has a room")
      expect outdoors - 1e-5 <= (share_outdoors(plain[index], positions, rooms) else 0.0)
    }
  }
}
