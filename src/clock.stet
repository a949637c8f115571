// Times as a composer writes them, such as 3:30.

// A time in the piece, counted from the start of the music.
pub type Seconds = Int where it >= 0

pub fn show(time: Seconds) -> Text { "{time / 60}:{(time % 60).zero_pad(2)}" }

pub type Reading = Text where is_reading(it), "has to be minutes and seconds, such as 3:30"

fn is_reading(text: Str) -> Bool {
  (minutes, some(seconds)) = text.cut(':') else return false
  minutes.size > 0
    and minutes.bytes.all(byte => byte.is_digit())
    and seconds.bytes is ['0'..='5', '0'..='9']
}

// A piece would last this many whole minutes, which is too long. They're digits and not a number,
// since a reading may have more than a number can hold.
pub data TooLong { minutes: Text }

// A reading of thousands of years or more is too long for any piece, so it isn't counted.
pub fn seconds_in(reading: Reading) -> Seconds {
  (minutes, some(seconds)) = reading.cut(':') else panic("a reading has a colon")
  counted = minutes.parse_digits_max(10, u32.max_value())
    else fail TooLong { minutes: minutes[minutes.skip(0, "0")..] }
  60 * counted + (seconds.parse_digits(10) else panic("a reading has two digits of seconds"))
}
