import ./election_file
import ./model { Night, weight_where }
import ./nights { Draw, fixed_count, fixed_night }
import ./samples

test "a call counts for its seats, and for what it says about the mood" {
  var election = samples.three_races()
  election.call(0, 0)

  // The Red wave is now twice as likely as the other, so Red expects 2 + 7/15 + 1/2.
  projected = Projection.of(election)
  expect projected.weights.map(weight => weight.mul_int(30))
    == [projected.whole.mul_int(89), projected.whole.mul_int(31)]
}

fn expect_seats_of_model(night: Night) {
  projected = Projection.of(election_file.parse(night.file()))
  endings = night.endings()
  whole = weight_where(endings, _ => true)
  expect projected.weights.size == night.side_count and projected.whole.sign() == 1
  for side, weight in projected.weights {
    expect weight.mul(whole) == model.expected_seats(endings, side).mul(projected.whole)
  }
}

test "each side's expected seats are the model's" (draw: Draw) {
  expect_seats_of_model(draw.night())
}

test "each side's expected seats on the fixed nights are the model's" {
  expect_seats_of_model(fixed_night(each(0..fixed_count)))
}
