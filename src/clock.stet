// Times as a composer writes them, such as 3:30.

// A time in the piece, counted from the start of the music.
pub type Seconds = Int where it >= 0

pub fn show(time: Seconds) -> Text { "{time / 60}:{(time % 60).zero_pad(2)}" }
