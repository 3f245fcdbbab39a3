// An exact amount of time, in microseconds.
//
// A Duration is silently clamped at about 36,000 years, which 40,000 machines add up to in one
// year. So totals have this wider type.
pub type Elapsed = distinct i128

pub fn Elapsed.from(duration: Duration) -> Elapsed {
  claim i128(result) == duration.micros()

  Elapsed(duration.micros())
}

// Returns none if it's too long for a Duration. One entity's times never are.
pub fn Elapsed.duration(self) -> Duration? { Duration.checked_from_micros(try Int.of(self)) }

pub fn Elapsed.float_seconds(self) -> F64 { F64(self) / 1_000_000.0 }
pub fn Elapsed.float_hours(self) -> F64 { @float_seconds() / 3600.0 }

// Prints as "26h 5m 1.5s", without the parts that are zero.
pub Elapsed is Shown {
  fn text(self) -> Text {
    micros = i128(self)
    hours = (micros / 1h.micros()).abs()
    minutes = (micros % 1h.micros() / 1m.micros()).abs()
    rest = Int(micros % 1m.micros()).abs() * 1us

    var parts = List<Text>()
    if hours > 0 { parts.push("{hours}h") }
    if minutes > 0 { parts.push("{minutes}m") }
    if rest > 0s or parts.is_empty() { parts.push("{rest}") }
    "{if self < 0 { "-" } else { "" }}{parts.join(" ")}"
  }
}
