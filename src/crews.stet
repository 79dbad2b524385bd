// Who may hold a shift together. These rules use no database and no clock.
import json { Json }
import sql { Row }

// How far a member is trained for a job.
pub type Level = trainee | qualified
pub Level is Json
pub Level is Row

pub type Places = Int where 1 <= it <= 100

// The member in one place. The place's credit goes to this institute.
pub data Holder { institute_id: Int, level: Level }

pub type Refusal = already_held | not_held | shift_full | trainee_alone

// The people who hold one shift, by their ids.
pub type Crew { pub readonly places: Places, pub readonly holders: Map<Int, Holder> }
  claim @holders.size <= @places

  // Every trainee has someone qualified beside them.
  claim every _, holder in @holders {
    if holder.level is :trainee {
      any _, other in @holders { other.level is :qualified }
    }
  }

// The only way to make a Crew, so each change below is held to the same rules.
pub fn Crew.of(places: Places, take holders: Map<Int, Holder>) -> Crew {
  claim fails == (holders.size > places or has_only_trainees(holders))
  claim if succeeds { result.places == places and result.holders == holders }

  if holders.size > places { fail Refusal.shift_full }
  if not holders.is_empty() and holders.all((_, holder) => holder.level is :trainee) {
    fail Refusal.trainee_alone
  }

  Crew { places, holders }
}

spec fn has_only_trainees(holders: Map<Int, Holder>) -> Bool {
  holders.size > 0 and every _, holder in holders { holder.level is :trainee }
}

// A claim.
pub fn Crew.joined_by(self, member_id: Int, holder: Holder) -> Crew {
  claim succeeds
    == (not @holders.has(member_id)
      and @holders.size < @places
      and (holder.level is :qualified or @has_qualified_besides(member_id)))
  claim if succeeds {
    result.places == @places and result.holders.get(member_id) == some(holder)
  }

  claim every id: Int {
    if succeeds and id != member_id { result.holders.get(id) == @holders.get(id) }
  }

  if @holders.has(member_id) { fail Refusal.already_held }
  var holders = @holders
  holders[member_id] = holder
  Crew.of(@places, holders)
}

// A cancellation.
pub fn Crew.left_by(self, member_id: Int) -> Crew {
  claim succeeds
    == (@holders.has(member_id) and (@holders.size == 1 or @has_qualified_besides(member_id)))
  claim if succeeds {
    result.places == @places and not result.holders.has(member_id)
  }

  claim every id: Int {
    if succeeds and id != member_id { result.holders.get(id) == @holders.get(id) }
  }

  var holders = @holders
  _ = holders.swap_remove(member_id) else fail Refusal.not_held
  Crew.of(@places, holders)
}

// One side of a swap. It's a single step, so a trainee's only companion can be replaced.
pub fn Crew.handed_over(self, giver_id: Int, taker_id: Int, taker: Holder) -> Crew {
  claim succeeds
    == (@holders.has(giver_id)
      and not @holders.has(taker_id)
      and (taker.level is :qualified or @has_qualified_besides(giver_id)))

  // Exactly one place changes hands, so no credit is made or lost.
  claim if succeeds {
    result.places == @places and result.holders.size == @holders.size
  }

  claim if succeeds {
    not result.holders.has(giver_id) and result.holders.get(taker_id) == some(taker)
  }

  claim every id: Int {
    if succeeds and id != giver_id and id != taker_id { result.holders.get(id) == @holders.get(id) }
  }

  var holders = @holders
  _ = holders.swap_remove(giver_id) else fail Refusal.not_held
  if @holders.has(taker_id) { fail Refusal.already_held }
  holders[taker_id] = taker
  Crew.of(@places, holders)
}

// For a holder whose level or institute has changed.
pub fn Crew.updated(self, member_id: Int, holder: Holder) -> Crew {
  claim succeeds
    == (@holders.has(member_id)
      and (holder.level is :qualified or @has_qualified_besides(member_id)))
  claim if succeeds {
    result.places == @places and result.holders.get(member_id) == some(holder)
  }

  claim every id: Int {
    if succeeds and id != member_id { result.holders.get(id) == @holders.get(id) }
  }

  if not @holders.has(member_id) { fail Refusal.not_held }
  var holders = @holders
  holders[member_id] = holder
  Crew.of(@places, holders)
}

spec fn Crew.has_qualified_besides(self, member_id: Int) -> Bool {
  any id, holder in @holders { id != member_id and holder.level is :qualified }
}
