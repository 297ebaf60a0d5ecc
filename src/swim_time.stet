// Times, which are always whole hundredths of a second.
import ./events { Distance }

pub type Hundredths = Int where it >= 1

// Written as on a results sheet: 31.20 or 1:05.32.
pub data SwimTime { hundredths: Hundredths }

pub fn SwimTime.of(hundredths: Int) -> SwimTime? {
  SwimTime { hundredths: try Hundredths.of(hundredths) }
}

pub fn SwimTime.beats(self, other: SwimTime) -> Bool { @hundredths < other.hundredths }

// How much slower this is than the target, or none if it meets it.
pub fn SwimTime.behind(self, target: SwimTime) -> SwimTime? {
  SwimTime.of(@hundredths - target.hundredths)
}

// Nobody swims a metre or a yard in less, so a time in a file that says so is a typing slip.
pub const fastest_pace = SwimTime { hundredths: 30 }

pub fn SwimTime.is_too_fast_for(self, distance: Distance) -> Bool {
  claim result == (@hundredths < 30 * distance)

  @hundredths / distance < fastest_pace.hundredths
}

pub SwimTime is Shown {
  fn text(self) -> Text {
    minutes = @hundredths / 6000
    seconds = @hundredths / 100 % 60
    fraction = (@hundredths % 100).zero_pad(2)
    if minutes == 0 { "{seconds}.{fraction}" } else { "{minutes}:{seconds.zero_pad(2)}.{fraction}" }
  }
}

pub SwimTime is FromText {
  misfit = "must be a time with two decimals, such as 31.20 or 1:05.32"

  // One decimal is refused, since a spreadsheet that shows 1:05.3 may have rounded 1:05.34.
  fn read(text: Str) -> SwimTime? {
    (clock, some(fraction)) = text.cut('.') else return none
    whole = try (try read_seconds(clock)).checked_mul(100)
    SwimTime.of(try whole.checked_add(try read_two_digits(fraction)))
  }
}

// Reads "65" or "1:05".
fn read_seconds(clock: Str) -> Int? {
  (minutes, some(rest)) = clock.cut(':') else return read_digits(clock)
  seconds = try read_two_digits(rest)
  if seconds >= 60 { return none }
  (try (try read_digits(minutes)).checked_mul(60)).checked_add(seconds)
}

fn read_two_digits(text: Str) -> Int? {
  if text.size == 2 { read_digits(text) } else { none }
}

fn read_digits(text: Str) -> Int? { Int.of(try text.parse_digits(10)) }
