// The terms that the claims about waits use. Nothing here is built into the library.

part of pairs

// To fit at this reach is to fit in a pane that's a tenth smaller, with the same margins.
pub spec fn less_a_tenth(reach: Reach) -> Reach {
  Reach { min_zoom: reach.min_zoom / 0.9, margin: reach.margin }
}

pub spec fn Pairs.leads_to(
  self,
  wait: Wait,
  a: Size?,
  b: Size?,
  gap: Gap,
  delay: Duration,
) -> Bool {
  opaque
  wait.remembers(gap, wait.time, delay)
    and if @last_wait(a, b) is some(earlier) { wait.remembers_all(earlier, delay) }
}

spec fn Pairs.next_time(self, a: Size?, b: Size?, elapsed: Duration) -> Duration {
  if @last_wait(a, b) is some(earlier) { earlier.time + elapsed } else { 0s }
}

spec fn Pairs.last_wait(self, a: Size?, b: Size?) -> Wait? {
  if a is some(first) and b is some(second) and max(first, second) < @player_count() {
    @wait(first, second)
  } else {
    none
  }
}
