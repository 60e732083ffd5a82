// Proofs about the camera. Nothing here is built into the library.

part of camera

// Two cameras that differ only in their shakes still do after one of them is shaken again and both
// tick, and their views rest in the same places. So that's true after any number of calls.
pub fn shaking_never_shifts_rest(
  take shaken_camera: Camera,
  take calm_camera: Camera,
  strength: F64,
  duration: Micros,
  scene: Scene,
  elapsed: Micros,
) -> ProofOnly<Bool> {
  proved require identical(shaken_camera.rig, calm_camera.rig)

  claim if succeeds { result }

  shaken_camera.shake(strength, duration)
  shaken_views = shaken_camera.tick(scene, elapsed)
  calm_views = calm_camera.tick(scene, elapsed)
  proof_only(
    identical(shaken_camera.rig, calm_camera.rig)
      and shaken_views.size == calm_views.size
      and every index,
    view in shaken_views {
      calm = calm_views[index]
      identical(view.resting_center, calm.resting_center) and identical(view.zoom, calm.zoom)
    },
  )
}

proof fn counted_once(views: [View], id: PlayerId, only: Int) {
  require every index, view in views { view.players.has(id) == (index == only) }

  claim views.count(view => view.players.has(id)) == Int(0 <= only < views.size)

  if not views.is_empty() { counted_once(views[..views.size - 1], id, only) }
}

proof fn seen_is_drawn(shot: Shot, point: Vec, pane: Rect, settings: Settings) {
  require settings.problem() is none, settings.allows_scale(shot.scale), shot.sees(point, pane)

  claim is_drawn(point, shot.center, settings.zoom_at(shot.scale), pane)

  near_is_drawn(point.x - shot.center.x, pane.width, shot.scale, settings)
  near_is_drawn(point.y - shot.center.y, pane.height, shot.scale, settings)
}
