import ./geometry { Vec }
import ./scene { Player }

// The panes of one, two and three views.
table Pane  | x: Int | y: Int | width: Int | height: Int {
  whole     | 0      | 0      | 1920       | 1080
  left      | 0      | 0      | 960        | 1080
  right     | 960    | 0      | 960        | 1080
  top       | 0      | 0      | 1920       | 540
  bottom    | 0      | 540    | 1920       | 540
  third     | 0      | 0      | 640        | 1080
  top_rest  | 640    | 0      | 1280       | 540
  last_rest | 640    | 540    | 1280       | 540
}

fn Pane.rect(self) -> Rect { Rect { x: @x, y: @y, width: @width, height: @height } }

// Tenths of the way across a room.
type Tenths = Int where 0 <= it <= 10

// Each room can fill any pane at the closest zoom.
test "a view that's about to merge stays in its room, if it and the merged view can" (
  pane: Pane,
  merged_pane: Pane,
  spots: [(Tenths, Tenths); 3],
) {
  size =
    each(Vec { x: 1300.0, y: 730.0 }, Vec { x: 1300.0, y: 2000.0 }, Vec { x: 3000.0, y: 730.0 })
  room = Bounds { min: Vec { x: 0.0, y: 0.0 }, max: size }
  scene = Scene { width: 1920, height: 1080, players: [], rooms: [room] }
  tracks = spots.map(((x, y)) => {
    position = Vec { x: F64(x) * size.x / 10.0, y: F64(y) * size.y / 10.0 }
    Track.starting_as(Player { id: 0, position }, [room])
  })

  own = tracks[..each(1, 2)]
  merged = frame(tracks, merged_pane.rect(), scene, Settings {}).shot
  unmerged = frame(own, pane.rect(), scene, Settings {}).shot
  if not (merged.is_inside(room, merged_pane.rect()) and unmerged.is_inside(room, pane.rect())) {
    return
  }

  // Players who need more than the farthest zoom would have been split up.
  players = Bounds.around(own.map(track => track.position))
  if scale_to_show(players, pane.rect()) > 1.0 { return }

  // A glide always ends by showing the view's players, which mustn't take it out of the room.
  shot = lined_up_shot(own, pane.rect(), tracks, merged_pane.rect(), scene, Settings {})
  expect shot.showing(players, pane.rect()).is_inside(room, pane.rect())
}
