// The part of its track for which a storm is on show, and how it moves along that.

// Most storms are out of sight before and after this.
const usual_start = 0.17
const usual_end = 0.85

// A storm fades in and out over this much of its track.
const fade = 0.06

// How much of its track a storm covers in a second. It lingers near land, where it matters.
const speed_at_sea = 0.34
const speed_near_land = 0.09

// A hidden tab gets no frames, so a longer gap counts as this many seconds.
const longest_frame = 0.25
const longest_step = longest_frame * speed_at_sea

// A storm is on show for this far on each side of a claim, even beyond the ends of its track.
const margin = 0.15

pub type Showing { pub readonly start: F64, end: F64 }

// `moments` are when the storm's claims strike.
pub fn Showing.new(moments: [F64]) -> Showing {
  // However slow the frames are, the storm is in full view in the ones on each side of a claim.
  claim every moment in moments {
    if 0.0 <= moment <= 1.0 {
      result.start + fade <= moment - longest_step and moment + longest_step <= result.end - fade
    }
  }

  var start = usual_start, end = usual_end
  for index, moment in moments {
    invariant start <= usual_start and end >= usual_end
    invariant every earlier in moments[..index] {
      if 0.0 <= earlier <= 1.0 { start <= earlier - margin and earlier + margin <= end }
    }

    if moment - margin < start { start = moment - margin }
    if moment + margin > end { end = moment + margin }
  }

  Showing { start, end }
}

pub fn Showing.opacity(self, progress: F64) -> F64 {
  min(min(progress - @start, @end - progress) / fade, 1.0)
}

// Where the storm is in the next frame, or none if it has gone.
pub fn Showing.advance(self, progress: F64, seconds: F64, is_near_land: Bool) -> F64? {
  speed = if is_near_land { speed_near_land } else { speed_at_sea }
  next = progress + min(seconds, longest_frame) * speed
  if next < @end { next } else { none }
}
