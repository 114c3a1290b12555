// The mean of one sample from each block.
fn mean_of(samples: [F64], blocks_used: Int = block_count) -> Resampled {
  total = math.sum(samples)
  Resampled {
    whole: total / 20.0,
    without: samples.map(left_out => (total - left_out) / 19.0),
    blocks_used,
  }
}

fn shown(figure: Resampled) -> Text { figure.estimate()?.text() else "none" }

fn one_to_twenty() -> List<F64> { List.filled_by(20, at => F64(at + 1)) }

// The standard deviation of 1 to 20 is √35, so the standard error is 1.3229.
test "the margin of a mean is the textbook one, rounded up" {
  expect shown(mean_of(one_to_twenty())) == "10.50 ± 3.79"
}

test "a figure that rests on few blocks has a wider margin" {
  expect shown(mean_of(one_to_twenty(), blocks_used: 3)) == "10.50 ± 13.13"
}

test "a difference rests on as few blocks as either of its figures" {
  (few, many) = (mean_of(one_to_twenty(), blocks_used: 3), mean_of(one_to_twenty()))
  expect few.minus(many).blocks_used == 3 and many.minus(few).blocks_used == 3
}

test "errors that two figures share cancel in their difference, and add in their sum" {
  figure = mean_of(one_to_twenty())
  expect shown(figure.minus(figure)) == "0.00 ± 0.00"
  expect shown(figure.plus(figure)) == "21.00 ± 7.57"
}

test "slack widens a margin, and doesn't cancel in a difference" {
  figure = Resampled { ..mean_of(one_to_twenty()), slack: Slack { below: 2.0, above: 2.0 } }
  expect shown(figure) == "10.50 ± 4.29"
  expect shown(figure.minus(figure)) == "0.00 ± 4.00"
}

test "slack on one side adds up in a sum, and falls on both sides of a difference" {
  slack = Slack.reaching(each([8.5, 10.0], [11.0, 12.5]), from: 10.5)
  figure = Resampled { ..mean_of(List.filled(20, 10.5)), slack }
  expect shown(figure) == "10.50 ± 2.00"
  expect shown(figure.plus(figure)) == "21.00 ± 4.00"
  expect figure.minus(figure).slack == Slack { below: 2.0, above: 2.0 }
}

test "a figure that has run away has no estimate" {
  var samples = one_to_twenty()
  samples[3] = each(F64.infinity(), F64.nan(), 1e300, 1e12)
  expect shown(mean_of(samples)) == "none"
}

test "every block is used, in short runs" {
  count = each(20, 21, 159, 160, 161, 1000)
  blocks = List.filled_by(count, index => block_of(index, count))
  expect Set.of(blocks).size == block_count
  expect blocks.chunks_by(block => block).all(run => run.size <= longest_run)
}
