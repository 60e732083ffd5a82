// Lemmas that relate a scale to the zoom that the game is given.

part of settings

pub proof fn near_is_drawn(offset: F64, pixels: Pixels, scale: F64, settings: Settings) {
  require settings.problem() is none, settings.allows_scale(scale), is_near(offset, pixels, scale)

  claim offset.abs() * settings.zoom_at(scale) <= F64(pixels) / 2.0 + 0.01

  slack_is_small(offset.abs(), F64(pixels), scale, settings.zoom_at(scale))
}

proof fn slack_is_small(offset: F64, pixels: F64, scale: F64, zoom: F64) {
  require 0.0 <= pixels <= 1e6, 1e-5 <= scale <= 1001.0, 0.001 <= zoom <= 10_000.0
  require zoom * scale <= 1.0 + 1e-13, 0.0 <= offset <= pixels / 2.0 * scale * (1.0 + 1e-12) + 5e-7

  claim offset * zoom <= pixels / 2.0 + 0.01

  spec most = pixels / 2.0 * scale * (1.0 + 1e-12) + 5e-7
  prove offset * zoom <= most * zoom
}

pub proof fn fit_is_allowed(distance: F64, pixels: Pixels, settings: Settings) {
  require settings.problem() is none, pixels >= 1
  require fits_across(pixels, settings.reach().without_margins(), distance)

  claim if distance / F64(pixels) >= 1e-5 { settings.allows_scale(distance / F64(pixels)) }

  prove distance <= F64(pixels) / settings.min_zoom
}
