// How long each attempt at a job may run.
import big { Nat }
import system

// The command line sets no bound on the number, so it's kept exactly.
pub data Limit { seconds: Nat }

pub Limit is Shown {
  fn text(self) -> Text { "{@seconds}s" }
}

pub Limit is FromText {
  misfit = "must be a whole number above 0 and then s, m or h, as in 90s or 36h"

  fn read(text: Str) -> Limit? {
    unit: u64 = match try text.bytes.last() {
      's' => 1
      'm' => 60
      'h' => 3600
      else => return none
    }

    count = try Nat.parse_decimal(text[..text.size - 1], system.no_limit)
    if count.is_zero() { return none }
    Limit { seconds: count.mul(Nat.from_u64(unit)) }
  }
}

// No attempt can last as long as the longest Duration, which is 36,000 years.
pub fn Limit.duration(self) -> Duration {
  if @seconds.to_u64() is some(exact) and Int.of(exact) is some(seconds) {
    return Duration.from_seconds(seconds)
  }

  Duration.from_seconds(Int.max_value())
}

expect Limit.read("36h")?.duration() == 36h
expect Limit.read(each("3600s", "60m", "1h", "001h"))?.text() == "3600s"
expect Limit.read("18446744073709551617m")?.text() == "1106804644422573097020s"
expect Limit.read(each("", "s", "90", "0s", "00h", "-1s", "+1s", "1.5h", "1e3s", "1_0s")) is none
expect Limit.read(each("1d", "1S", "500ms", "1h30m", " 1s", "1 s", "1s\n", "۱s", "1é")) is none
