import system { FakeStdout }

test "everyone gets out, and the older of two goes first" {
  var stdout = FakeStdout.new()
  with Console = edit stdout { main() }
  expect stdout.out.utf8_lossy().lines() == [
    ".a.bc.de...",
    "..a.bcde...  d outranked  e blocked",
    "...abde....  b outranked",
    "....abe....  e outranked",
    ".....ae....  e outranked",
    ".....e.....",
    "...........",
  ]
}
