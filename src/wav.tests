import ./den

fn recorded(text: Str) -> List<u8> {
  var bytes = List<u8>()
  record(score.compose(den.parse(text)), piece => bytes.extend(piece))
  bytes
}

fn samples(file: [u8]) -> List<Int> {
  file[44..].chunks(2).map(pair => Int(i16.wrap(pair.le16(0) else panic("half a sample"))))
}

fn power(sound: [Int]) -> Int { sound.sum(sample => sample * sample) / sound.size }

test "the header gives the file's true size" {
  file = recorded("@")
  expect file.starts_with("RIFF") and file.le32(4) == u32(file.size - 8)
  expect file[36..40] == "data".bytes and file.le32(40) == u32(file.size - 44)
}

test "one snake or a crowd peaks at nine tenths, and the echo dies before the end" {
  sound = samples(recorded("@\n".repeat(each(1, 9))))
  expect sound.map(sample => sample.abs()).max() == 29_490
  expect sound.last_items(200).all(sample => sample.abs() < 8)
}

test "the music swells, and the chord is its loudest part" {
  text = "G/\n d\n  e/"
  close = score.compose(den.parse(text)).close * frames_per_tick * 2
  sound = samples(recorded(text))
  two_seconds = 4 * frames_per_second
  loudness = [0, close / 2, close].map(from => power(sound[from..from + two_seconds]))
  expect 2 * loudness[0] < loudness[1] < loudness[2]
}
