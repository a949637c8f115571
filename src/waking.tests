// Returns the slow beat on which each snake wakes, and why.
fn woken(lines: [Str]) -> List<(Int, Cause)> {
  wake(den.parse(lines.join("\n"))).map(waking => (waking.tick / slow_beat, waking.cause))
}

test "the thaw works down from the shallowest snake, in whatever order they're typed" {
  expect woken(["     c", "  d", "   e", "  g"]) == [(3, :thaw), (0, :thaw), (1, :thaw), (0, :thaw)]
}

test "striking a sleeping neighbour's note wakes it, in any octave and on either side" {
  expect woken(["        E", "c-//", "        d"])
    == [(4, :neighbour(1)), (0, :thaw), (3, :neighbour(1))]
}

test "an early waking is passed along" {
  expect woken(["c", "     c", "     c"]) == [(0, :thaw), (1, :neighbour(0)), (2, :neighbour(1))]
  expect woken(["     c", "     c", "c"]) == [(2, :neighbour(1)), (1, :neighbour(2)), (0, :thaw)]
}

test "only a neighbour hears, and only the note of its head" {
  expect woken(["c", `     d\`, "      c"]) == [(0, :thaw), (5, :thaw), (6, :thaw)]
}

test "a waking that's no earlier than the thaw is the thaw's" {
  expect woken(["c/", "  d"]) == [(0, :thaw), (2, :thaw)]
}

test "a note wakes a neighbour however either is spelled" {
  expect woken(["c{each("/", "d", "D,", "d''")}", "      {each("d", "D,", "d'")}"])
    == [(0, :thaw), (2, :neighbour(0))]
}

test "a rest wakes nobody, but delays the notes after it" {
  expect woken(["c..-/", "         d"]) == [(0, :thaw), (5, :neighbour(0))]
  expect woken(["c.-.", "         d"]) == [(0, :thaw), (9, :thaw)]
}
