import system { FakeStdout }

test "everyone gets out, and the older of two goes first" {
  var stdout = FakeStdout.new()
  with Console = edit stdout { main() }
  expect stdout.out.utf8_lossy().lines() == [
    ".a.bc.de...",
    "..a.bcde...  d outranked  e blocked  c waited 1",
    "...abde....  b outranked  d waited 2",
    "....abe....  e outranked  b waited 3",
    ".....ae....  e outranked  a waited 4",
    ".....e.....  e waited 5",
    "...........",
    "rounds stood on each cell: [0, 1, 1, 2, 4, 5, 5, 2, 0, 0, 0]",
  ]
}
