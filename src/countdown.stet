// The time that a checker has left. It runs only while the watcher does, since a checker can get no
// further than a full pipe while nobody is at the other end.

// A pause may have begun at any time since the last count, so this is the most that it gives back.
const tick = 100ms

// A longer gap between counts is a pause that ended with no signal, as when a container is frozen.
// It may also be the watcher's own slow work, so it costs a tick, or a hang might never be found.
const longest_gap = 1s

pub type Countdown {
  left: Duration,
  // This is none from a pause until the next count.
  counted_at: MonotonicTime?,
}

pub fn Countdown.new(left: Duration, now: MonotonicTime) -> Countdown {
  Countdown { left, counted_at: now }
}

// Leaves out all the time from the last count to the next.
pub fn Countdown.pause(edit self) { @counted_at = none }

pub fn Countdown.count(edit self, now: MonotonicTime) {
  if @counted_at is some(last) {
    @left -= if now - last <= longest_gap { now - last } else { tick }
  }

  @counted_at = now
}

pub fn Countdown.is_up(self) -> Bool { @left <= 0s }

pub fn Countdown.next_count(self) -> MonotonicTime {
  (@counted_at else return MonotonicTime.distant_past()) + min(@left, tick)
}
