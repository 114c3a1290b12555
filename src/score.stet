// What's marked in the score: where each passage begins, and where the pauses are.
import csv
import ./notes
import ./sheet
import ./units { Position }

data PassageMark { name: Text, start: Position }

// The passages are in the score's order. Each lasts until the next begins.
pub type Score { passages: List<PassageMark>, pub readonly pauses: List<Position> }

type Mark = passage | pause

data MarkRow { beat: F64, mark: Mark, name: Text = "" }

MarkRow is csv.Csv

pub fn unmarked() -> Score { Score { passages: [], pauses: [] } }

pub fn read(text: Str) -> Score {
  var score = unmarked()
  for row in sheet.rows<MarkRow>(text, optional: ["name"]) {
    MarkRow { beat, mark, name } = row.cells
    start = notes.position(beat) else fail row.problem("the beat is out of range")
    match mark {
      :pause => score.pauses.push(start)
      :passage => {
        if name.is_empty() { fail row.problem("the passage has no name") }
        if score.passages.any(passage => passage.start == start) {
          fail row.problem("another passage begins on the same beat")
        }

        score.passages.push(PassageMark { name, start })
      }
    }
  }

  score.passages.sort_by(passage => passage.start)
  score
}

// Passages are numbered from 1, and 0 is whatever comes before the first.
pub fn Score.passage_at(self, beat: Position) -> Size {
  @passages.count(passage => passage.start <= beat)
}

pub fn Score.passage_name(self, number: Size) -> Text {
  if number > 0 { return @passages[number - 1].name }
  if @passages.first() is some(first) { "Before {first.name}" } else { "Whole piece" }
}

// A pause on either end counts, since it may be a fermata on that beat or a breath before it.
pub fn Score.pauses_between(self, from: Position, to: Position) -> Bool {
  @pauses.any(pause => from <= pause <= to)
}

// Two beats have the same section if no passage begins and no pause falls between them.
pub fn Score.section_at(self, beat: Position) -> Int {
  @passage_at(beat) + @pauses.count(pause => pause <= beat)
}
