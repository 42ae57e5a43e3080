part of counting

proof fn counts_list_every_total(counts: Tally, election: Election, side: Side) {
  spec districts = election.districts

  require every needed: Count {
    weight_from(counts.totals, needed) == ways_to(election.districts, :at_least([side], needed))
  }

  claim lists_every_total(counts.totals, districts, side)

  prove every seats: Count {
    counts.totals.any(total => total.seats == seats)
      != is_impossible(districts, :exactly(side, seats))
  } by {
    events.weight_of_one_total(counts.totals, election, :equal, side, seats)
    events.equal_weights_count(districts, :exactly(side, seats))
    if counts.totals.find_where(total => total.seats == seats) is some(at) {
      // A total that's listed has a weight above 0, so some combination gives it.
      tally.weight_of_total(counts.totals, at)
    }
  }
}
