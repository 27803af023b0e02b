// How a report writes a time.
import time

// Such as "2027-05-14 17:30 UTC". Any seconds are left off.
pub fn clock_time(moment: Moment) -> Text {
  clock = time.time_of_day(moment)
  "{time.date(moment)} {clock.hour.zero_pad(2)}:{clock.minute.zero_pad(2)} UTC"
}
