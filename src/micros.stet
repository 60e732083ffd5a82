// Times as the game gives them.

// A count of microseconds. An export can't take a Duration, since a C value that's outside its
// range would abort the game.
pub type Micros = Int

// A time beyond 36,000 years counts as that long.
pub fn duration_of(time: Micros) -> Duration {
  claim result.micros() == time.clamp(-(1 << 60), 1 << 60)

  time * 1us
}
