fn refusal(rows: Str) -> Text {
  _ = read("from,to,delay_ms\n{rows}") catch e { return e.message }
  "accepted"
}

test "each direction has its own delay" {
  network = read("from,to,delay_ms\nAnn,Bo,20\nbo,ANN,35.5\n")
  expect network.players == ["Ann", "Bo"]
  expect network.delay(from: 0, to: 1) == 0.02
  expect network.delay(from: 1, to: 0) == 0.0355
}

test "a file from a spreadsheet is read" {
  network =
    read("\u{feff}To, From, Delay_ms, Comment\r\nBo, Ann, 20.5, fiber\r\n,,,\r\nAnn,Bo,0,\r\n")
  expect network.players == ["Ann", "Bo"]
  expect network.delay(from: 0, to: 1) == 0.0205
}

test refusal {
  ""                             => "it lists no delays"
  "a,b,20"                       => "the delay from b to a is missing"
  "a,b,20\nb,a,20\na,c,5\nc,a,5" => "the delay from b to c is missing"
  "a,b,20\nA,b,20"               => "the delay from A to b was already given, on line 3"
  "a,a,0"                        => "a is at both ends of the connection, on line 2"
  "a,,0"                         => "a player's name is blank, on line 2"
  "a,b,-1"                       => "the delay is negative or too large, on line 2"
  "a,b,1e300"                    => "the delay is negative or too large, on line 2"
  "a,b,NaN"                      => "the delay is negative or too large, on line 2"
  "a,b,slow"                     => "delay_ms: must be a number, on line 2"
  "a,b"                          => "a row has a different number of cells than the header, on line 2"
}

test "the longest delay is that of any connection, in either direction" {
  expect read("from,to,delay_ms\nann,bo,20\nbo,ann,30\n").longest_delay() == 0.03
}

const trio = "from,to,delay_ms\na,b,10\na,c,20\nb,a,30\nb,c,40\nc,a,50\nc,b,60\n"

test "a change replaces only the directions that it lists, and keeps the players as they were" {
  tried = read(trio).with_changes("from,to,delay_ms\nC,B,5\nb,a,0\n")
  expect tried == read(trio.replace("c,b,60", "c,b,5").replace("b,a,30", "b,a,0"))
  expect tried.longest_delay() == 0.05
}

fn refusal_of_changes(rows: Str) -> Text {
  _ = read(trio).with_changes("from,to,delay_ms\n{rows}") catch e { return e.message }
  "accepted"
}

test refusal_of_changes {
  "a,b,20"         => "accepted"
  "a,b,20\na,d,20" => "the real delays don't name the player \"d\", on line 3"
  "D,a,20"         => "the real delays don't name the player \"D\", on line 2"
  ""               => "it lists no delays"
  "a,b,20\nA,b,20" => "the delay from A to b was already given, on line 3"
  "a,a,0"          => "a is at both ends of the connection, on line 2"
  "a,,0"           => "a player's name is blank, on line 2"
  "a,b,-1"         => "the delay is negative or too large, on line 2"
  "a,b,slow"       => "delay_ms: must be a number, on line 2"
}
