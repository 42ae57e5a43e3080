import ./election_file
import ./model { Night, can_change_result }
import ./nights { Draw }
import ./samples { duel, red_and_blue, three_races }

fn name_of_key_race(election: Election) -> Text {
  election.districts[find(Forecast.of(election)) else return "none"].name
}

test "no race matters once the result is settled" {
  var election = three_races()
  expect name_of_key_race(election) == "North"

  election.call(0, 0)
  election.call(1, 0)
  expect name_of_key_race(election) == "none"
}

test "a small toss-up matters more than a large safe district" {
  districts = [duel("Safe", 5, [99, 99]), duel("Lost", 5, [1, 1]), duel("Close", 1, [50, 50])]
  expect name_of_key_race(red_and_blue(districts)) == "Close"
}

test "of two toss-ups, the one that reveals the mood matters more" {
  districts = [duel("Coin", 1, [50, 50]), duel("Bellwether", 1, [90, 10]), duel("C", 1, [60, 40])]
  expect name_of_key_race(red_and_blue(districts)) == "Bellwether"
}

test "a race is still named when the odds leave no doubt but the seats do" {
  districts = [duel("Small", 1, [100, 100]), duel("Large", 2, [100, 100])]
  expect name_of_key_race(red_and_blue(districts)) == "Large"
}

// Red needs one seat, and stands only in Port. Neither call is expected to move the odds.
test "the race that decides the result is named before a larger one that can't" {
  election = election_file.parse("""
    side Red
    side Blue
    side Green
    mood Calm | 1
    district Heartland | 3 | 100 - -
    district Isles | 2 | - 50 50
    district Port | 1 | 100 0 -
    """)
  expect name_of_key_race(election) == "Port"
}

test "the key race is the model's" (draw: Draw) {
  night = draw.night()
  election = election_file.parse(night.file())
  expect find(Forecast.of(election)) == night.key_race()
}

fn expect_key_race_to_matter(night: Night) {
  at = find(Forecast.of(election_file.parse(night.file()))) else return
  endings = night.endings()
  expect can_change_result(endings, at) or not night.movement(endings, at).is_zero()
}

test "the key race can change the result, or at least the odds" (draw: Draw) {
  expect_key_race_to_matter(draw.night())
}

test "among safe seats too, the key race can change the result or the odds" {
  draw = Draw {
    sides: each(3, 5),
    moods: each(1, 2),
    districts: 5,
    grain: :safe_seats,
    seed: u64(each(0..200)),
  }

  expect_key_race_to_matter(draw.night())
  expect find(Forecast.of(election_file.parse(draw.night().file()))) == draw.night().key_race()
}
