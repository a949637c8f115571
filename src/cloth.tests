type Hundredths = Int where 220_000 <= it <= 880_000

// Judges by the size that the SVG itself gives its cloth, which is rounded to a tenth.
fn check_opening_size(width: F64, height: F64) {
  svg = Cloth.new(width, height).svg("a trial")
  fields = svg.cut('\n').0.split('"').list()
  [_, _, wide, high] = fields[3].words().map(word => word.to_float() else panic("not a number"))
    else panic("no viewBox")
  if (10.0 * wide).round() > 3.0 * (10.0 * high).round() {
    expect fields[4..]
      == [" width=", "{(wide / 2.0).ceil()}", " height=", "{(high / 2.0).ceil()}", ">"]
  } else {
    expect fields[4..] == [">"]
  }
}

test "a cloth over three times as wide as it's tall opens at half size, and no other has a size" (
  height: Hundredths,
  excess: i32,
) {
  check_opening_size(F64(max(3 * height + excess, 1)) / 100.0, F64(height) / 100.0)
}

test "what's rounded off the cloth neither makes it long nor adds a pixel" {
  check_opening_size(
    each(6600.0, 6600.04, 6600.06, 6600.3, 6600.31, 7000.04, 7000.06),
    each(2200.0, 2200.000001, 2200.1),
  )
}
