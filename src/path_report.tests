import ./election_file
import ./model { Night }
import ./model_report { cells }
import ./nights { Draw, fixed_count, fixed_night }

fn expect_cells_of_model(night: Night, team: [Side], style: Style) {
  expect cells(summary(election_file.parse(night.file()), team, style))
    == model_report.path(night, team, style)
}

test "every cell of a path is the model's" (draw: Draw, members: u8, style: Style) {
  night = draw.night()
  expect_cells_of_model(night, night.team(members), style)
}

test "every cell of each team's path on the fixed nights is the model's" {
  number = each(0..fixed_count)
  night = fixed_night(number)
  for members in 0..(1 << night.side_count) - 1 {
    expect_cells_of_model(night, night.team(members), Style.all[(number + members) % 2])
  }
}

test "every cell of each team's path among safe seats is the model's" {
  night =
    Draw { sides: 3, moods: 3, districts: 5, grain: :safe_seats, seed: u64(each(0..100)) }.night()
  for members in 0..7 { expect_cells_of_model(night, night.team(members), :exact) }
}
