fn refusal(rows: Str) -> Text {
  _ = read("from,to,delay_ms\n{rows}") catch e { return e.message }
  "accepted"
}

test "each direction has its own delay" {
  network = read("from,to,delay_ms\nAnn,Bo,20\nbo,ANN,35.5\n")
  expect network.players == ["Ann", "Bo"]
  expect network.delay(from: 0, to: 1) == 0.02
  expect network.delay(from: 1, to: 0) == 0.0355
}

test "a file from a spreadsheet is read" {
  network =
    read("\u{feff}To, From, Delay_ms, Comment\r\nBo, Ann, 20.5, fiber\r\n,,,\r\nAnn,Bo,0,\r\n")
  expect network.players == ["Ann", "Bo"]
  expect network.delay(from: 0, to: 1) == 0.0205
}

test refusal {
  ""                             => "it lists no delays"
  "a,b,20"                       => "the delay from b to a is missing"
  "a,b,20\nb,a,20\na,c,5\nc,a,5" => "the delay from b to c is missing"
  "a,b,20\nA,b,20"               => "the delay from A to b was already given, on line 3"
  "a,a,0"                        => "a is at both ends of the connection, on line 2"
  "a,,0"                         => "a player's name is blank, on line 2"
  "a,b,-1"                       => "the delay is negative or too large, on line 2"
  "a,b,1e300"                    => "the delay is negative or too large, on line 2"
  "a,b,NaN"                      => "the delay is negative or too large, on line 2"
  "a,b,slow"                     => "delay_ms: must be a number, on line 2"
  "a,b"                          => "a row has a different number of cells than the header, on line 2"
}

test "the longest delay is that of any connection, in either direction" {
  expect read("from,to,delay_ms\nann,bo,20\nbo,ann,30\n").longest_delay() == 0.03
}
