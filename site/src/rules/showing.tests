// Moments are found to one part in 4096.
type Tick = Int where 0 <= it <= 4096
type Milliseconds = Int where 8 <= it <= 1000

test "a storm is in full view in the frames on each side of every claim" (
  ticks: List<Tick>,
  frame: Milliseconds,
  is_near_land: Bool,
) {
  moments = ticks.map(tick => F64(tick) / 4096.0)
  showing = Showing(moments)
  var progress = showing.start, watched = 0
  while showing.advance(progress, F64(frame) / 1000.0, is_near_land) is some(next) {
    if showing.opacity(progress) == 1.0 and showing.opacity(next) == 1.0 {
      watched += moments.count(moment => progress < moment <= next)
    }

    progress = next
  }

  expect watched == moments.size
}

test "a storm with no early or late claim is on show no longer than usual" {
  expect Showing([]) == Showing { start: 0.17, end: 0.85 } and Showing([0.6, 0.4]) == Showing([])
}
