// Divides up the time that a parent has left.

// A fraction from 0 to 1. `Share(1, 3)` is a third.
pub data Share { parts: Int, whole: Int } where 0 <= parts <= whole and whole >= 1

pub fn Share.new(parts: Int, whole: Int) -> Share {
  require 0 <= parts <= whole and whole >= 1
  claim result.parts == parts and result.whole == whole

  Share { parts, whole }
}

// When this share of the time from `start` to `end` runs out, rounded down to a microsecond.
internal fn Share.deadline(self, start: MonotonicTime, end: MonotonicTime) -> MonotonicTime {
  claim never panics
  claim min(start, end) <= result <= end
  claim if start < end < MonotonicTime.distant_future() {
    (result - start).micros() == (end - start).micros() * @parts / @whole
  }

  // Any part of forever is forever.
  if end <= start or (end == MonotonicTime.distant_future() and @parts > 0) { return end }

  micros = (end - start).micros().mul_div(@parts, @whole, :floor) else never
  start + micros * 1us
}
