// The stretch of a night in which only urgent calls are put through.
import ./clock { minutes_per_quarter }

// Both of these are offsets. Routine calls may be put through at either, but not between them.
pub data QuietHours { from: Size, until: Size } where from < until

pub fn is_inside(offset: Int, hours: QuietHours?) -> Bool {
  hours is some(quiet) and quiet.from < offset < quiet.until
}

// Whether a routine call that comes in as the quiet hours begin can wait for them to end.
pub fn fits_limit(hours: QuietHours?, limit: Int) -> Bool {
  hours is not some(quiet) or quiet.until - quiet.from <= limit / minutes_per_quarter
}

// When a round that's due at this offset takes place.
pub fn put_off(offset: Size, hours: QuietHours?) -> Size {
  if hours is some(quiet) and is_inside(offset, quiet) { quiet.until } else { offset }
}
