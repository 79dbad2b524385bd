import server/scenarios
import ./scenes {
  add_shift, answer_swap, cancel, claim_shift, coordinator, crew_of, database_refuses, go_to_hour,
  offer, propose, refusal, standings, with_spring,
}

with scenarios

test "an exchange moves both shifts and their credit, and a second acceptance moves nothing" {
  with_spring(s => {
    _ = claim_shift(s.ann, s.night)
    _ = claim_shift(s.dan, s.day)
    id = offer(s.ann, s.dan, s.night, s.day)
    expect standings(s.period) == ["CERN 4.50 0.00 2.00", "DESY 1.50 0.00 1.00"]

    for _ in 0..2 {
      expect answer_swap(s.dan, id, "accept").text_at("status") == "accepted"
      expect crew_of(s.night) == [s.dan.id] and crew_of(s.day) == [s.ann.id]
      expect standings(s.period) == ["CERN 4.50 0.00 1.00", "DESY 1.50 0.00 2.00"]
    }
  })
}

test "an old acceptance doesn't move a shift that has since come back" {
  with_spring(s => {
    _ = claim_shift(s.ann, s.night)
    id = offer(s.ann, s.dan, s.night)
    _ = answer_swap(s.dan, id, "accept")
    _ = answer_swap(s.ann, offer(s.dan, s.ann, s.night), "accept")
    expect answer_swap(s.dan, id, "accept").status() == 200
    expect crew_of(s.night) == [s.ann.id]
  })
}

test "only its two members answer a swap, and the first answer is final" {
  with_spring(s => {
    _ = claim_shift(s.ann, s.night)
    id = offer(s.ann, s.dan, s.night)
    expect refusal(propose(s.ann, s.dan, s.night)) == "already_proposed"
    expect answer_swap(s.ann, id, "accept").status() == 403
    expect answer_swap(s.dan, id, "withdraw").status() == 403
    expect answer_swap(s.bo, id, "accept").status() == 404
    expect s.lee.client.get("/swaps/{id}").status() == 404
    expect coordinator().get("/swaps?status=pending").int_at("items.size") == 1

    expect answer_swap(s.dan, id, "decline").text_at("status") == "declined"
    expect refusal(answer_swap(s.dan, id, "accept")) == "swap_closed"
    again = offer(s.ann, s.dan, s.night)
    expect answer_swap(s.ann, again, "withdraw").text_at("status") == "withdrawn"
    expect refusal(answer_swap(s.dan, again, "accept")) == "swap_closed"
    expect s.dan.client.get("/swaps").int_at("items.size") == 2
    expect s.dan.client.get("/swaps?status=pending").int_at("items.size") == 0
    expect database_refuses(
      "update swap set status = 'pending' where id = 1",
      "swap_is_answered_once",
    )
  })
}

test "a swap can't leave a trainee alone, on either side" {
  with_spring(s => {
    for member in [s.ann, s.tim] { _ = claim_shift(member, s.night) }
    _ = claim_shift(s.dan, s.day)
    expect refusal(propose(s.dan, s.tim, s.day)) == "trainee_alone"
    expect refusal(propose(s.tim, s.dan, s.night, s.day)) == "trainee_alone"
    expect answer_swap(s.dan, offer(s.ann, s.dan, s.night, s.day), "accept").status() == 200
  })
}

test "a swap is checked again when it's accepted, and a refusal moves neither shift" {
  with_spring(s => {
    for member in [s.ann, s.tim] { _ = claim_shift(member, s.night) }
    for member in [s.bo, s.dan] { _ = claim_shift(member, s.day) }
    id = offer(s.tim, s.dan, s.night, s.day)
    _ = cancel(s.bo, s.day)
    expect refusal(answer_swap(s.dan, id, "accept")) == "trainee_alone"
    expect crew_of(s.night) == [s.ann.id, s.tim.id] and crew_of(s.day) == [s.dan.id]

    _ = claim_shift(s.bo, s.day)
    go_to_hour(0)
    expect refusal(answer_swap(s.dan, id, "accept")) == "shift_started"
  })
}

test "a swap needs shifts that its members hold, and are trained and free to take" {
  with_spring(s => {
    late = add_shift(s.period, s.job, 4)
    _ = claim_shift(s.ann, s.night)
    _ = claim_shift(s.dan, late)
    expect refusal(propose(s.bo, s.ann, s.day)) == "not_held"
    expect refusal(propose(s.ann, s.bo, s.night, s.day)) == "not_held"
    expect refusal(propose(s.ann, s.bo, s.night, s.night)) == "not_held"
    expect refusal(propose(s.ann, s.ann, s.night)) == "already_held"
    expect refusal(propose(s.ann, s.lee, s.night)) == "not_trained"
    expect refusal(propose(s.ann, s.dan, s.night)) == "overlap"
    _ = s.lee.client.delete("/members/{s.bo.id}")
    expect refusal(propose(s.ann, s.bo, s.night)) == "member_left"

    // Two shifts that overlap can still be exchanged.
    expect answer_swap(s.dan, offer(s.ann, s.dan, s.night, late), "accept").status() == 200
  })
}

test "a swap lapses when either place is given up, even if it's claimed again" {
  with_spring(s => {
    _ = claim_shift(s.ann, s.night)
    _ = claim_shift(s.dan, s.day)
    for (member, shift) in [(s.ann, s.night), (s.dan, s.day)] {
      id = offer(s.ann, s.dan, s.night, s.day)
      _ = cancel(member, shift)
      _ = claim_shift(member, shift)
      expect refusal(answer_swap(s.dan, id, "accept")) == "swap_closed"
      expect s.ann.client.get("/swaps/{id}").text_at("status") == "lapsed"
    }
  })
}
