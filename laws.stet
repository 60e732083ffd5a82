// Proofs about the camera. Nothing here is built into the library.

part of camera

// Two cameras that differ only in their shakes still do after one of them is shaken again and both
// tick, and their views rest in the same places. So that's true after any number of calls.
pub fn shaking_never_shifts_rest(
  take shaken_camera: Camera,
  take calm_camera: Camera,
  strength: F64,
  duration: Micros,
  scene: Scene,
  elapsed: Micros,
) -> ProofOnly<Bool> {
  proved require identical(shaken_camera.rig, calm_camera.rig)

  claim if succeeds { result }

  shaken_camera.shake(strength, duration)
  shaken_views = shaken_camera.tick(scene, elapsed)
  calm_views = calm_camera.tick(scene, elapsed)
  proof_only(
    identical(shaken_camera.rig, calm_camera.rig)
      and shaken_views.size == calm_views.size
      and every index,
    view in shaken_views {
      calm = calm_views[index]
      identical(view.resting_center, calm.resting_center) and identical(view.zoom, calm.zoom)
    },
  )
}

// Two cameras that are alike still are after ticks that list the same players in different orders,
// and their views have the same panes, resting centers, zooms and players.
pub fn order_never_matters(
  take camera: Camera,
  scene: Scene,
  reordered: [Player],
  elapsed: Micros,
) -> ProofOnly<Bool> {
  proved require is_permutation(reordered, scene.players)

  claim if succeeds { result }

  var twin = copy camera
  views = camera.tick(scene, elapsed)
  twin_scene = Scene { ..scene, players: reordered }
  twin_views = twin.tick(twin_scene, elapsed)
  proof rises_one_way(scene.players_by_id(), scene.players, reordered, twin_scene.players_by_id())
  proof_only(identical(camera.rig, twin.rig) and look_alike(views, twin_views))
}

spec fn look_alike(views: [View], others: [View]) -> Bool {
  views.size == others.size and every index, view in views {
    other = others[index]
    view.rect == other.rect
      and identical(view.resting_center, other.resting_center)
      and identical(view.zoom, other.zoom)
      and every id: PlayerId { view.players.has(id) == other.players.has(id) }
  }
}

proof fn rises_one_way(
  sorted: [Player],
  listed: [Player],
  reordered: [Player],
  resorted: [Player],
) {
  require is_permutation(sorted, listed), is_permutation(reordered, listed)
  require is_permutation(resorted, reordered), have_rising_ids(sorted), have_rising_ids(resorted)

  claim identical(sorted, resorted)

  permutation_sorted(resorted, sorted, (a, b) => a.id < b.id)
}

proof fn counted_once(views: [View], id: PlayerId, only: Int) {
  require every index, view in views { view.players.has(id) == (index == only) }

  claim views.count(view => view.players.has(id)) == Int(0 <= only < views.size)

  if not views.is_empty() { counted_once(views[..views.size - 1], id, only) }
}

proof fn seen_is_drawn(shot: Shot, point: Vec, pane: Rect, settings: Settings) {
  require settings.problem() is none, settings.allows_scale(shot.scale), shot.sees(point, pane)

  claim is_drawn(point, shot.center, settings.zoom_at(shot.scale), pane)

  near_is_drawn(point.x - shot.center.x, pane.width, shot.scale, settings)
  near_is_drawn(point.y - shot.center.y, pane.height, shot.scale, settings)
}
