import ./election_file
import ./model { Night, weight_where }
import ./model_report
import ./nights { Draw, fixed_count, fixed_night }
import ./samples

test "a call counts for its seats, and for what it says about the mood" {
  var election = samples.three_races()
  election.call(0, 0)

  // The Red wave is now twice as likely as the other, so Red expects 2 + 7/15 + 1/2.
  projected = Projection.of(election)
  expect projected.weights.map(weight => weight.mul_int(30))
    == [projected.whole.mul_int(89), projected.whole.mul_int(31)]
}

fn expect_seats_of_model(night: Night) {
  election = election_file.parse(night.file())
  for style in Style.all {
    expect summary(election, style) == model_report.projection(night, style)
  }

  projected = Projection.of(election)
  endings = night.endings()
  whole = weight_where(endings, _ => true)
  expect projected.weights.size == night.side_count and projected.whole.sign() == 1
  for side, weight in projected.weights {
    expect weight.mul(whole) == model.expected_seats(endings, side).mul(projected.whole)
  }
}

test "each side's expected seats are the model's" (draw: Draw) {
  expect_seats_of_model(draw.night())
}

test "each side's expected seats on the fixed nights are the model's" {
  expect_seats_of_model(fixed_night(each(0..fixed_count)))
}

test "the fixed nights have majorities that only rounding gives" {
  lines = List.filled_by(fixed_count, n => model_report.projection(fixed_night(n), :rounded))
  expect lines.count(line => line.contains("Only rounding")) >= 5
}

fn printed_seats(night: Night) -> List<Int> {
  line = summary(election_file.parse(night.file()), :rounded)
  line.words().filter_map(word => word.trim_chars(ascii_set(",.")).to_int())
}

test "the printed seats fill the chamber, and each is less than a seat out" (draw: Draw) {
  night = draw.night()
  endings = night.endings()
  whole = weight_where(endings, _ => true)
  printed = printed_seats(night)
  expect printed.size == night.side_count and printed.sum() == endings[0].seats.sum()
  for side, seats in printed {
    expect whole.mul_int(seats).sub(model.expected_seats(endings, side)).abs().compare(whole) < 0
  }
}

test "once no race is undeclared, the figures are the result" (draw: Draw, pick: u16) {
  var night = draw.night()
  endings = night.endings()
  ending = endings[Int(pick) % endings.size]
  for at, winner in ending.winners {
    if night.contests[at].is_open() { night = night.with_call(at, winner) }
  }

  election = election_file.parse(night.file())
  expect printed_seats(night) == ending.seats
  expect summary(election, :exact) == summary(election, :rounded)
}
