// Runs generated actions on the server and on a plain model, and compares them after each one. The
// model is written from SPEC.md, README.md and NOTES.md, and calls none of the server's code: it
// makes each change on a copy, and keeps the copy if the rules hold for it.
import json
import server/scenarios { Reply, TestClient }
import ./scenes {
  Colleague, add_job, add_period, add_shift, answer_swap, claim_shift, coordinator, correct_to,
  go_to_hour, move_member, open_period, propose, qualify, retime, set_role, sign_in_as, standings,
  stints_in, unqualify, with_spring, works,
}

with scenarios

type Who = ann | tim | lee | bo | cy

// Who sends a request that's about a member.
type Sender = coordinator | themselves | lee | member(Who)

type Training = untrained | trainee | qualified

// Jobs, periods and slots are each in the order of their ids.
type Job = trigger | magnet
type Period = spring | summer  // Spring is open from the start, and summer is a draft.

// Each lasts eight hours at first, so several overlap.
table Slot | period: Period | job: Job | first_start: Int | places: Int {
  night    | :spring        | :trigger | 0                | 2
  day      | :spring        | :trigger | 8                | 2
  evening  | :spring        | :trigger | 12               | 3
  ramp     | :summer        | :magnet  | 6                | 1
  watch    | :summer        | :magnet  | 18               | 3
}

type Hundredths = Int where 0 <= it <= 500

// Both periods begin at hour 0. Every span fits in the shortest length.
type Start = Int where -1 <= it <= 30
type Length = Int where 6 <= it <= 12

type Status = pending | accepted | declined | withdrawn | lapsed

table Answer | status: Status {
  accept     | :accepted
  decline    | :declined
  withdraw   | :withdrawn
}

// Hours from a slot's start, or none for its end. At 3 and 5, most credits need rounding.
table Span | from: Int | to: Int? {
  whole    | 0         | none
  early    | 0         | 3
  middle   | 3         | 5
  late     | 3         | none
  last     | 5         | none
}

type Spans = List<(Who, Span)> where it.size <= 4

type Action =
  | claim_slot(Who, Slot)
  | cancel_place(Sender, u8)  // A u8 picks one of the places or swaps that there are.
  | give(u8, Who)
  | exchange(u8, u8)
  | accept(u8)
  | answer(u8, Answer)
  | answer_as(Who, u8, Answer)
  | train(Who, Job, Training)
  | set_author(Sender, Who, Bool)
  | set_credit(Slot, Hundredths)
  | delete_slot(Slot)
  | clear_and_delete(Slot)
  | open_summer
  | remove(Sender, Who)
  | set_leader(Who, Bool)
  | move_to_other_institute(Who)
  | pass_three_hours
  | correct(Slot, Spans)
  | set_times(Slot, Start, Length)

type Actions = List<Action> where it.size <= 20

data Person {
  institute: Int?,
  training: List<Training>,  // For each job.
  is_author: Bool = true,
  is_leader: Bool = false,
}

data Place { slot: Slot, who: Who, institute: Int }

// Its hours are counted from hour 0.
data Turn { slot: Slot, who: Who, institute: Int, training: Training, from: Int, to: Int }

fn Turn.covers(self, hour: Int) -> Bool { @from <= hour < @to }

data Amendment { slot: Slot, before: List<Turn>, after: List<Turn> }

data Offer { id: Int, from: Who, to: Who, offered: Slot, wanted: Slot?, status: Status = :pending }

fn Offer.names(self, who: Who) -> Bool { @from == who or @to == who }

fn Offer.answerer(self, answer: Answer) -> Who {
  if answer is :withdraw { @from } else { @to }
}

data Model {
  hour: Int = -6,
  people: List<Person> = [
    Person { institute: 1, training: [:qualified, :trainee] },
    Person { institute: 1, training: [:trainee, :qualified] },
    Person { institute: 1, training: [:untrained, :qualified], is_leader: true },
    Person { institute: 2, training: [:qualified, :qualified] },
    Person { institute: 2, training: [:qualified, :untrained], is_author: false },
  ],
  credits: List<Int> = [100, 200, 400, 75, 125],  // For each slot, in hundredths.
  times: Map<Slot, (Int, Int)> = Map(),  // The start and end of each slot that has had new ones.
  quotas: Map<Period, List<Int>> = Map.of_pairs([(:spring, [450, 150])]),  // For each open period.
  places: List<Place> = [],
  offers: List<Offer> = [],
  deleted: List<Slot> = [],
  past: Map<Int, List<Person>> = Map(),  // How everyone stood as each hour came.
  amendments: List<Amendment> = [],
}

fn Model.start(self, slot: Slot) -> Int {
  @times.get(slot).map(times => times.0) else slot.first_start
}

fn Model.end(self, slot: Slot) -> Int {
  @times.get(slot).map(times => times.1) else (slot.first_start + 8)
}

fn Model.hours_of(self, slot: Slot, span: Span) -> (Int, Int) {
  (@start(slot) + span.from, span.to.map(to => @start(slot) + to) else @end(slot))
}

fn Model.person_at(self, who: Who, hour: Int) -> Person { (@past.get(hour) else @people)[Int(who)] }

fn Model.crew(self, slot: Slot) -> List<Turn> {
  if @amendments.last_where(made => made.slot == slot) is some(latest) { return latest.after }
  @places.filter(place => place.slot == slot).sorted_by(place => Int(place.who)).map(place => {
    training = @person_at(place.who, @start(slot)).training[Int(slot.job)]
    Turn {
      slot,
      who: place.who,
      institute: place.institute,
      training,
      from: @start(slot),
      to: @end(slot),
    }
  })
}

fn Model.turns(self) -> List<Turn> { Slot.all.flat_map(slot => @crew(slot)) }

fn Model.credit(self, turn: Turn) -> Int {
  (credit, start) = (@credits[Int(turn.slot)], @start(turn.slot))
  length = @end(turn.slot) - start
  credit * (turn.to - start) / length - credit * (turn.from - start) / length
}

fn Model.is_upcoming(self, slot: Slot) -> Bool { @hour < @start(slot) }

fn Model.exists(self, slot: Slot) -> Bool { not @deleted.has(slot) }

fn Model.has_left(self, who: Who) -> Bool { @people[Int(who)].institute is none }

// None stands for the coordinator.
fn Sender.acting_on(self, who: Who) -> Who? {
  match self {
    :coordinator => none
    :themselves => who
    :lee => Who.lee
    :member(other) => other
  }
}

// The status that a sender gets if they may not act for this member. Only a leader acts on a
// roster.
fn Model.denial(self, sender: Sender, who: Who, is_roster: Bool) -> Int? {
  actor = try sender.acting_on(who)
  (by, of) = (@people[Int(actor)], @people[Int(who)])
  if @has_left(actor) { return 401 }
  if is_roster and not by.is_leader { return 403 }
  if actor == who or (by.is_leader and of.institute == by.institute and not of.is_leader) {
    return none
  }

  404
}

fn Model.holds(self, who: Who, slot: Slot) -> Bool {
  @places.any(place => place.who == who and place.slot == slot)
}

fn Model.may_change(self, slot: Slot) -> Bool {
  @is_upcoming(slot) and not @places.any(place => place.slot == slot)
}

// For the hours that are still to come.
fn Model.is_companion(self, turn: Turn) -> Bool {
  turn.training == :qualified
    and not @has_left(turn.who)
    and @people[Int(turn.who)].training[Int(turn.slot.job)] == :qualified
}

fn Model.keeps_rules(self) -> Bool {
  turns = @turns()
  for turn in turns {
    for hour in turn.from..turn.to {
      at_once = turns.filter(other => other.covers(hour))
      crew = at_once.filter(other => other.slot == turn.slot)
      is_trained = turn.training != :untrained and crew.any(other => other.training == :qualified)
      if crew.size > turn.slot.places or not is_trained { return false }
      needs_company = turn.training == :trainee and hour >= @hour
      if needs_company and not crew.any(other => @is_companion(other)) { return false }
      if at_once.count(other => other.who == turn.who) > 1 { return false }
    }
  }

  true
}

fn Model.add(edit self, who: Who, slot: Slot) -> Bool {
  institute = @people[Int(who)].institute else return false
  @places.push(Place { slot, who, institute })
  @is_upcoming(slot) and @quotas.has(slot.period)
}

fn Model.remove(edit self, who: Who, slot: Slot) -> Bool {
  if not @holds(who, slot) or not @is_upcoming(slot) { return false }
  @places.retain(place => place.who != who or place.slot != slot)
  @lapse(who, slot)
  true
}

fn Model.lapse(edit self, who: Who, slot: Slot) {
  for edit offer in @offers {
    if offer.status is not :pending { continue }
    if (offer.from == who and offer.offered == slot) or (offer.to == who and offer.wanted == slot) {
      offer.status = :lapsed
    }
  }
}

fn Model.correct(edit self, slot: Slot, spans: [(Who, Span)]) -> Bool {
  var after = List<Turn>()
  for (who, span) in spans {
    (from, to) = @hours_of(slot, span)
    if from > @hour { return false }
    person = @person_at(who, from)
    institute = person.institute else return false
    training = person.training[Int(slot.job)]
    after.push(Turn { slot, who, institute, training, from, to })
  }

  after.sort_by(turn => (Int(turn.who), turn.from))
  before = @crew(slot)
  if @is_upcoming(slot) or not @quotas.has(slot.period) or after == before { return false }
  for who in Who.all {
    if not after.any(turn => turn.who == who) { @lapse(who, slot) }
  }

  @amendments.push(Amendment { slot, before, after })
  true
}

fn Model.swap(edit self, offer: Offer) -> Bool {
  if @holds(offer.to, offer.offered) { return false }
  if offer.wanted is some(wanted) {
    if @holds(offer.from, wanted) or not @remove(offer.to, wanted) or not @add(offer.from, wanted) {
      return false
    }
  }

  @remove(offer.from, offer.offered) and @add(offer.to, offer.offered)
}

// With two institutes, the largest remainder is the one over a half, and the first wins a tie. So
// the first one's share is rounded to the nearest hundredth, and the second owes the rest.
fn Model.open(edit self, period: Period) -> Bool {
  slots = Slot.all.filter(slot => slot.period == period and @exists(slot) and @is_upcoming(slot))
  total = slots.sum(slot => slot.places * @credits[Int(slot)])
  authors = @people.filter(person => person.is_author and person.institute is not none)
  if @quotas.has(period) or slots.is_empty() or authors.is_empty() { return false }
  first =
    (2 * total * authors.count(person => person.institute == 1) + authors.size) / (2 * authors.size)
  @quotas[period] = [first, total - first]
  true
}

fn amount(hundredths: Int) -> Text { "{hundredths / 100}.{(hundredths % 100).zero_pad(2)}" }

fn Model.standing(self, period: Period, name: Str, institute: Int, quota: Int) -> Text {
  own = @turns().filter(turn => turn.slot.period == period and turn.institute == institute)
  held = own.sum(turn => @credit(turn))
  earned = own.filter(turn => @end(turn.slot) <= @hour).sum(turn => @credit(turn))
  "{name} {amount(quota)} {amount(earned)} {amount(held - earned)}"
}

fn Model.lines(self, crew: [Turn]) -> List<Text> {
  crew.map(turn => {
    times = [turn.from, turn.to].map(hour => "{(hour % 24).zero_pad(2)}:00")
    credit = "{amount(@credit(turn))} for {turn.institute}"
    "{Int(turn.who) + 1} {turn.training} {times.join("-")} {credit}"
  })
}

fn pick<T: Copy>(items: [T], n: u8) -> T? {
  if items.is_empty() { none } else { copy items[n % items.size] }
}

fn id_of(slot: Slot) -> Int { Int(slot) + 1 }

type Run { model: Model, people: List<Colleague> }

// Expects the server to make a change just when the model allows it.
fn Run.compare(edit self, reply: Reply, is_possible: Bool, next: Model) {
  if is_possible and next.keeps_rules() {
    expect 200 <= reply.status() < 300
    @model = next
  } else {
    expect reply.status() == 409
  }
}

// Like `compare`, for a request about a slot that may have been deleted.
fn Run.compare_on(edit self, slot: Slot, reply: Reply, is_possible: Bool, next: Model) {
  if @model.exists(slot) {
    @compare(reply, is_possible, next)
  } else {
    expect reply.status() == 404
  }
}

fn Run.client(self, sender: Sender, who: Who) -> TestClient {
  actor = sender.acting_on(who) else return coordinator()
  @people[Int(actor)].client
}

fn Run.try_offer(edit self, from: Place, to: Who, wanted: Slot?) {
  reply = propose(
    @people[Int(from.who)],
    @people[Int(to)],
    id_of(from.slot),
    wanted.map(slot => id_of(slot)),
  )
  offer = Offer { id: 0, from: from.who, to, offered: from.slot, wanted }
  var swapped = copy @model
  is_new = not @model.offers.any(other => Offer { ..other, id: 0 } == offer)
  is_possible = is_new and swapped.swap(offer) and swapped.keeps_rules()
  expect reply.status() == if is_possible { 201 } else { 409 }
  if is_possible {
    @model.offers.push(Offer { ..offer, id: reply.int_at("id") })
  }
}

fn Run.try_answer(edit self, who: Who, n: u8, answer: Answer) {
  offer = pick(@model.offers, n) else return
  reply = answer_swap(@people[Int(who)], offer.id, answer.name)
  if @model.has_left(who) {
    expect reply.status() == 401
  } else if who != offer.answerer(answer) {
    expect reply.status() == if offer.names(who) { 403 } else { 404 }
  } else {
    var next = copy @model
    is_possible = offer.status == answer.status
      or (offer.status is :pending and (answer is not :accept or next.swap(offer)))
    next.offers[n % next.offers.size].status = answer.status
    @compare(reply, is_possible, next)
  }
}

fn Run.act(edit self, action: Action) {
  var next = copy @model
  match action {
    :claim_slot(who, slot) => {
      if next.has_left(who) { return }
      is_possible = next.add(who, slot)
      @compare_on(slot, claim_shift(@people[Int(who)], id_of(slot)), is_possible, next)
    }
    :cancel_place(sender, n) => {
      place = pick(next.places, n) else return
      path = "/shifts/{id_of(place.slot)}/crew/{@people[Int(place.who)].id}"
      reply = @client(sender, place.who).delete(path)
      if next.denial(sender, place.who, is_roster: false) is some(status) {
        expect reply.status() == status
        return
      }

      is_possible = next.remove(place.who, place.slot)
      @compare(reply, is_possible, next)
    }
    :give(n, to) => {
      place = pick(next.places, n) else return
      if not next.has_left(place.who) { @try_offer(place, to, none) }
    }
    :exchange(n, m) => {
      place = pick(next.places, n) else return
      other = pick(next.places, m) else return
      if not next.has_left(place.who) { @try_offer(place, other.who, other.slot) }
    }
    :accept(n) => @act(:answer(n, :accept))
    :answer(n, answer) => {
      offer = pick(next.offers, n) else return
      @try_answer(offer.answerer(answer), n, answer)
    }
    :answer_as(who, n, answer) => @try_answer(who, n, answer)
    :train(who, job, training) => {
      if next.people[Int(who)].training[Int(job)] == training { return }
      next.people[Int(who)].training[Int(job)] = training
      if training is :untrained {
        for slot in Slot.all.filter(slot => slot.job == job) { _ = next.remove(who, slot) }
      }

      reply = match training {
        :untrained => unqualify(@people[Int(who)], Int(job) + 1)
        :trainee => qualify(@people[Int(who)], Int(job) + 1, :trainee)
        :qualified => qualify(@people[Int(who)], Int(job) + 1, :qualified)
      }

      @compare(reply, true, next)
    }
    :set_author(sender, who, is_author) => {
      body = json.object().put("is_author", is_author).finish()
      reply = @client(sender, who).patch("/members/{@people[Int(who)].id}", body)
      if next.denial(sender, who, is_roster: true) is some(status) {
        expect reply.status() == status
        return
      }

      next.people[Int(who)].is_author = is_author
      @compare(reply, true, next)
    }
    :set_credit(slot, hundredths) => {
      next.credits[Int(slot)] = hundredths
      reply =
        coordinator().put("/shifts/{id_of(slot)}/credit", "\{\"credit\":{amount(hundredths)}}")
      @compare_on(slot, reply, next.may_change(slot), next)
    }
    :delete_slot(slot) => {
      next.deleted.push(slot)
      @compare_on(slot, coordinator().delete("/shifts/{id_of(slot)}"), next.may_change(slot), next)
    }
    :clear_and_delete(slot) => {
      for n, place in reverse next.places {
        if place.slot == slot { @act(:cancel_place(:coordinator, u8(n))) }
      }

      @act(:delete_slot(slot))
    }
    :open_summer => {
      is_possible = next.open(:summer)
      @compare(open_period(Int(Period.summer) + 1), is_possible, next)
    }
    :remove(sender, who) => {
      reply = @client(sender, who).delete("/members/{@people[Int(who)].id}")
      denial = next.denial(sender, who, is_roster: true)
      if denial is not none or next.has_left(who) {
        expect reply.status() == (denial else 404)
        return
      }

      next.people[Int(who)] = Person { ..next.people[Int(who)], institute: none, is_leader: false }
      for slot in Slot.all { _ = next.remove(who, slot) }
      @compare(reply, true, next)
    }
    :set_leader(who, is_leader) => {
      if next.has_left(who) { return }
      is_promotion = is_leader and not next.people[Int(who)].is_leader
      next.people[Int(who)].is_leader = is_leader
      @compare(set_role(@people[Int(who)], if is_leader { :leader } else { :member }), true, next)
      if is_promotion {
        @people[Int(who)] = sign_in_as(who.name, @people[Int(who)].id)
      }
    }
    :move_to_other_institute(who) => {
      institute = if next.people[Int(who)].institute == 1 { 2 } else { 1 }
      next.people[Int(who)] = Person { ..next.people[Int(who)], institute, is_leader: false }
      for edit place in next.places {
        if place.who == who and @model.is_upcoming(place.slot) { place.institute = institute }
      }

      @compare(move_member(@people[Int(who)], institute), true, next)
      @people[Int(who)] = sign_in_as(who.name, @people[Int(who)].id)
    }
    :correct(slot, spans) => {
      crew = spans.map(((who, span)) => {
        (from, to) = next.hours_of(slot, span)
        works(@people[Int(who)], 1h * from, 1h * to)
      })

      is_possible = next.correct(slot, spans)
      @compare_on(slot, correct_to(id_of(slot), crew), is_possible, next)
    }
    :set_times(slot, start, length) => {
      next.times[slot] = (start, start + length)
      is_possible = @model.is_upcoming(slot) and next.is_upcoming(slot) and start >= 0
      @compare_on(slot, retime(id_of(slot), 1h * start, 1h * (start + length)), is_possible, next)
    }
    :pass_three_hours => {
      for hour in 1..=3 { @model.past[next.hour + hour] = next.people }
      @model.hour += 3
      go_to_hour(@model.hour)
    }
  }
}

fn Offer.summary(self) -> Text {
  "{@id} {@status} {id_of(@offered)} {@wanted.map(slot => "{id_of(slot)}") else "null"}"
}

fn swaps_seen_by(client: TestClient) -> List<Text> {
  swaps = client.get("/swaps")
  List.filled_by(swaps.int_at("items.size"), i => {
    shifts = ["offered", "wanted"].map(side => swaps.json_at("items.{i}.{side}_shift_id"))
    "{swaps.int_at("items.{i}.id")} {swaps.text_at("items.{i}.status")} {shifts.join(" ")}"
  })
}

fn Run.expect_own_swaps(self) {
  for who in Who.all {
    if @model.has_left(who) { continue }
    own = @model.offers.filter(offer => offer.names(who))
    expect swaps_seen_by(@people[Int(who)].client) == own.map(offer => offer.summary())
  }
}

fn Model.reads_reason(self, who: Who, made: Amendment) -> Bool {
  reader = @people[Int(who)]
  (made.before + made.after).any(turn => {
    turn.who == who or (reader.is_leader and reader.institute == turn.institute)
  })
}

fn Run.expect_own_reasons(self) {
  for who in Who.all {
    if @model.has_left(who) or @model.amendments.is_empty() { continue }
    listed = @people[Int(who)].client.get("/corrections")
    for i, made in @model.amendments {
      expect listed.json_at("items.{i}.reason")
        == if @model.reads_reason(who, made) { `"As in the logbook"` } else { "null" }
    }
  }
}

fn Run.expect_agreement(self) {
  for slot in Slot.all {
    if not @model.exists(slot) {
      expect coordinator().get("/shifts/{id_of(slot)}").status() == 404
      continue
    }

    shift = coordinator().get("/shifts/{id_of(slot)}")
    expect stints_in(shift, "crew") == @model.lines(@model.crew(slot))
  }

  listed = coordinator().get("/corrections")
  expect listed.int_at("items.size") == @model.amendments.size
  for i, made in @model.amendments {
    expect stints_in(listed, "items.{i}.before") == @model.lines(made.before)
    expect stints_in(listed, "items.{i}.after") == @model.lines(made.after)
  }

  expect swaps_seen_by(coordinator()) == @model.offers.map(offer => offer.summary())
  for period, quotas in @model.quotas {
    expect standings(Int(period) + 1) == [
      @model.standing(period, "CERN", 1, quotas[0]),
      @model.standing(period, "DESY", 2, quotas[1]),
    ]
  }
}

// Runs start from these, so that few of their actions are spent on empty shifts.
const opening: List<Action> = [
  :claim_slot(:ann, :night),
  :claim_slot(:tim, :night),
  :claim_slot(:bo, :day),
  :claim_slot(:cy, :evening),
  :exchange(0, 2),
  :give(1, :cy),
  :give(3, :ann),
]

// Some runs go on with these, and others leave summer to be opened by chance.
const summer_opening: List<Action> = [
  :open_summer,
  :claim_slot(:lee, :ramp),
  :claim_slot(:tim, :watch),
  :claim_slot(:ann, :watch),
  :exchange(6, 2),  // This one crosses jobs and periods.
  :give(5, :lee),
]

fn compare_with_model(start: [Action], actions: [Action]) {
  with_spring(first_hour: 0, s => {
    (summer, magnet) = (add_period("Summer"), add_job("Magnet"))
    expect add_shift(s.period, s.job, Slot.evening.first_start, places: 3, credit: 4)
      == id_of(:evening)
    expect add_shift(summer, magnet, Slot.ramp.first_start, places: 1, credit: 0.75) == id_of(:ramp)
    expect add_shift(summer, magnet, Slot.watch.first_start, places: 3, credit: 1.25)
      == id_of(:watch)
    for member in [s.lee, s.bo, s.tim] { _ = qualify(member, magnet, :qualified) }
    _ = qualify(s.ann, magnet, :trainee)

    var run = Run { model: Model {}, people: [s.ann, s.tim, s.lee, s.bo, s.cy] }
    for action in start { run.act(action) }
    run.expect_agreement()
    for action in actions {
      run.act(action)
      run.expect_agreement()
    }

    run.expect_own_swaps()
    run.expect_own_reasons()
  })
}

test "the server agrees with a plain model" (
  actions: Actions,
  is_summer_open: Bool,
  is_late: Bool,
  is_corrected: Bool,
) {
  set_time_limit(5m)
  var start = copy opening
  if is_summer_open { start.extend(summer_opening) }
  if is_late { start.grow_by(4, :pass_three_hours) }
  if is_corrected {
    start.push(:correct(:night, [(:ann, :early), (:cy, :late), (:tim, :whole)]))
  }

  compare_with_model(start, actions)
}

// Generated actions seldom get far enough for all of this.
test "the server agrees with a plain model, from a draft until every shift has ended" {
  set_time_limit(5m)
  drafting: List<Action> = [
    :claim_slot(:lee, :ramp),
    :set_author(:lee, :tim, false),
    :set_author(:lee, :cy, true),
    :set_author(:coordinator, :cy, true),
    :set_credit(:ramp, 76),
  ]
  running: List<Action> = [
    :answer(1, :decline),
    :answer(2, :withdraw),
    :accept(4),
    :accept(3),
    :accept(3),
    :accept(0),
    :train(:ann, :magnet, :untrained),
    :train(:bo, :magnet, :untrained),
    :cancel_place(:lee, 1),
    :move_to_other_institute(:lee),
  ]
  leaving: List<Action> = [:remove(:coordinator, :bo), :move_to_other_institute(:cy), :open_summer]
  half_a_day = List.filled(4, Action.pass_three_hours)
  compare_with_model(
    opening,
    drafting + summer_opening + running + half_a_day + leaving + half_a_day + half_a_day,
  )
}

test "the server agrees with a plain model, as shifts are deleted" {
  set_time_limit(5m)
  compare_with_model(opening, [
    :delete_slot(:night),
    :accept(0),
    :answer(2, :decline),
    :clear_and_delete(:day),
    :clear_and_delete(:evening),
    :accept(0),
    :accept(2),
    :claim_slot(:cy, :day),
    :set_credit(:day, 1),
    :delete_slot(:day),
    :delete_slot(:ramp),
    :open_summer,
  ])
}

test "the server agrees with a plain model, as shifts are corrected" {
  set_time_limit(5m)
  compare_with_model(opening + summer_opening + List.filled(2, Action.pass_three_hours), [
    :move_to_other_institute(:ann),
    :train(:tim, :trigger, :qualified),
    :pass_three_hours,
    :correct(:night, [(:tim, :whole)]),
    :correct(:night, [(:ann, :early), (:tim, :late), (:ann, :middle)]),
    :cancel_place(:coordinator, 4),
    :claim_slot(:tim, :ramp),
    :correct(:night, [(:bo, :whole), (:tim, :early)]),
    :claim_slot(:tim, :ramp),
    :remove(:coordinator, :bo),
    :pass_three_hours,
    :correct(:night, [(:bo, :late)]),
    :correct(:night, [(:tim, :last)]),
    :correct(:ramp, []),
    :correct(:night, [(:tim, :last), (:bo, :whole)]),
    :pass_three_hours,
  ])
}

test "the server agrees with a plain model, as shifts are given new times" {
  set_time_limit(5m)
  compare_with_model(opening + summer_opening, [
    :set_times(:night, 11, 8),
    :set_times(:night, 4, 11),
    :set_times(:watch, 14, 6),
    :set_times(:day, 0, 7),
    :accept(2),
    :pass_three_hours,
    :pass_three_hours,
    :set_times(:day, 8, 8),
    :accept(0),
    :move_to_other_institute(:ann),
    :set_times(:evening, 26, 6),
    :accept(2),
    :pass_three_hours,
    :correct(:day, [(:bo, :early), (:cy, :late)]),
    :pass_three_hours,
    :pass_three_hours,
    :correct(:night, [(:ann, :early), (:bo, :late), (:tim, :whole)]),
    :pass_three_hours,
    :pass_three_hours,
  ])
}

// These all happen on the night shift, where Tim is a trainee.
type NightAction =
  | train(Who, Training)
  | remove(Who)
  | move(Who)
  | correct(Spans)
  | pass_three_hours

type NightActions = List<NightAction> where it.size <= 8

test "the server agrees with a plain model, as companions come and go during a shift" (
  actions: NightActions,
  relief: Span?,
) {
  set_time_limit(5m)
  var start = opening + List.filled(3, Action.pass_three_hours)
  if relief is some(span) {
    start.push(:correct(:night, [(:ann, :early), (:cy, span), (:tim, span)]))
  }

  compare_with_model(start, actions.map(action => match action {
    :train(who, training) => Action.train(who, :trigger, training)
    :remove(who) => :remove(:coordinator, who)
    :move(who) => :move_to_other_institute(who)
    :correct(spans) => :correct(:night, spans)
    :pass_three_hours => :pass_three_hours
  }))
}
