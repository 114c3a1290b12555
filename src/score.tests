const marks = "beat,mark,name\n33,passage,Trio\n16.5,pause,\n5,passage,Minuet\n"

fn name_at(beat: Position) -> Text {
  score = read(marks)
  score.passage_name(score.passage_at(beat))
}

fn refusal(rows: Str) -> Text {
  _ = read("beat,mark,name\n{rows}") catch e { return e.message }
  "accepted"
}

test name_at {
  4.999 => "Before Minuet"
  5     => "Minuet"
  32.5  => "Minuet"
  33    => "Trio"
}

test "a score with no passages is one whole" {
  score = read("beat,mark\n8,pause\n")
  expect score.passage_name(score.passage_at(9)) == "Whole piece"
}

test "a pause counts on either end of an interval" {
  score = read(marks)
  expect score.pauses_between(16, 17)
  expect score.pauses_between(16, 16.5)
  expect score.pauses_between(16.5, 17)
  expect not score.pauses_between(15, 16)
  expect not score.pauses_between(17, 18)
}

test "each passage and each pause begins a section" {
  score = read(marks)
  beats: List<Position> = [1, 5, 16, 17, 32, 33]
  expect beats.map(beat => score.section_at(beat)) == [0, 1, 1, 2, 2, 3]
}

test "a lone mark isn't taken for the header" {
  expect read("16.5,pause\n") fails sheet.BadInput { .. }
}

type Word = beat | mark | name | pause

test "a file with no rows is accepted just if its header has the columns" (words: List<Word>) {
  header = Set.of(words).map(word => word.name).join(",")
  if words.is_empty() or (words.has(:beat) and words.has(:mark)) {
    expect read(header) == unmarked()
  } else {
    expect read(header) fails sheet.BadInput { .. }
  }
}

test refusal {
  ""                         => "accepted"
  "1,passage,"               => "the passage has no name, on line 2"
  "1,passage,A\n1,passage,B" => "another passage begins on the same beat, on line 3"
  "1e10,pause,"              => "the beat is out of range, on line 2"
  "1,coda,"                  => "mark: must be one of the allowed values (passage, pause), on line 2"
}
