// What a game can tune.

part lemmas/settings

import ./geometry { Vec, is_length }
import ./grouping { Reach, fits_across }
import ./micros { Micros }
import ./shot { is_near }
import ./tiling { Pixels }

// Lengths are in the world's units, from 0 to 1e9, and a zoom is in pixels for each unit. Times
// are in microseconds, from 0 up.
pub data Settings {
  // The farthest that a view zooms out before it splits. At least 0.001.
  min_zoom: F64 = 1.0,
  // The closest that a view zooms in. From min_zoom to 10,000.
  max_zoom: F64 = 1.5,
  // The space that's kept between the players and the edges of their view.
  margin: F64 = 120.0,
  // How far a player can move to either side, on each axis, before the camera notices.
  dead_zone: Vec = Vec { x: 24.0, y: 48.0 },
  // The camera aims at where a moving player will be after this long.
  look_ahead: Micros = 600_000,
  // The farthest that it aims ahead, on each axis. A small y keeps climbs from rocking the view.
  max_lead: Vec = Vec { x: 320.0, y: 60.0 },
  // How long a view takes to go nine tenths of the way to where it should be. With 0, it jumps.
  ease_time: Micros = 500_000,
  // How long the players of separate views have to fit together before those merge.
  merge_delay: Micros = 1_000_000,
  // How far above their footing an airborne player can rise before the camera follows them.
  jump_height: F64 = 240.0,
  // The farthest that it aims below a player who's in flight, in place of max_lead's y.
  fall_lead: F64 = 720.0,
}

// Names the setting that's out of range.
pub type BadSetting =
  | min_zoom
  | max_zoom
  | margin
  | dead_zone
  | look_ahead
  | max_lead
  | ease_time
  | merge_delay
  | jump_height
  | fall_lead

pub fn Settings.problem(self) -> BadSetting? {
  if not 0.001 <= @min_zoom <= 10_000.0 { return :min_zoom }
  if not @min_zoom <= @max_zoom <= 10_000.0 { return :max_zoom }
  if not is_length(@margin) { return :margin }
  if not (is_length(@dead_zone.x) and is_length(@dead_zone.y)) { return :dead_zone }
  if @look_ahead < 0 { return :look_ahead }
  if not (is_length(@max_lead.x) and is_length(@max_lead.y)) { return :max_lead }
  if @ease_time < 0 { return :ease_time }
  if @merge_delay < 0 { return :merge_delay }
  if not is_length(@jump_height) { return :jump_height }
  if not is_length(@fall_lead) { return :fall_lead }
  none
}

pub fn Settings.reach(self) -> Reach { Reach { min_zoom: @min_zoom, margin: @margin } }

pub fn Settings.limit_scale(self, scale: F64) -> F64 {
  claim if @problem() is none { @allows_scale(result) }

  min(scale.max_ignoring_nan(1.0 / @max_zoom), 1.0 / @min_zoom)
}

// The scale is no farther out than `min_zoom`, but for rounding, and is a usable number.
pub spec fn Settings.allows_scale(self, scale: F64) -> Bool {
  1e-5 <= scale <= 1001.0 and scale * @min_zoom <= 1.0 + 1e-14
}

// Inverting a scale that's within the limits can round it to just outside them.
pub fn Settings.zoom_at(self, scale: F64) -> F64 { min(max(1.0 / scale, @min_zoom), @max_zoom) }
