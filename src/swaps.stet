// Swaps. One member offers a shift to another, outright or for one of theirs, and nothing moves
// until the other accepts.
import error
import json { Json }
import sql { Row }
import server/db { Page, Tx }
import server/http { Created }
import server/verbs { Verbs }
import ./access { Member, User }
import ./api { NoBody, Paging }
import ./bookings { Plan }
import ./members
import ./shifts
import ./stints

pub fn add_routes(edit router: http.Router<access.Bearer>) {
  router.query("GET /swaps", list_swaps)
  router.query("GET /swaps/:id", show_swap)
  router.change("POST /swaps", create_swap)
  router.change("POST /swaps/:id/accept", accept)
  router.change("POST /swaps/:id/decline", decline)
  router.change("POST /swaps/:id/withdraw", withdraw)
}

// ## A swap is answered once

type Status = pending | accepted | declined | withdrawn | lapsed
Status is Json
Status is Row

table Answer | status: Status {
  accept     | :accepted
  decline    | :declined
  withdraw   | :withdrawn
}

type Verdict = first | repeat | too_late

fn judge(status: Status, answer: Answer) -> Verdict {
  claim (result is :first) == (status is :pending)

  if status is :pending { :first } else if status == answer.status { :repeat } else { :too_late }
}

// Once a swap has had an answer, no later one takes effect, and the same one isn't an error.
claim every earlier: Answer, later: Answer {
  judge(earlier.status, later) == if later == earlier { :repeat } else { :too_late }
}

// ## Routes

data Swap {
  id: Int,
  proposer_id: Int,
  recipient_id: Int,
  offered_shift_id: Int,
  wanted_shift_id: Int?,  // This is none if the proposer wants nothing in return.
  status: Status,
}

Swap is Json { writes_null = true }
Swap is Row

data Filter is http.Query { status: Status? = none }

fn list_swaps(user: User, edit tx: Tx, filter: Filter, paging: Paging) -> Page<Swap> {
  var rows = access.swaps_seen_by(user)
  if filter.status is some(status) { rows = rows.where("status = {status}") }
  tx.page<Swap>(rows, "id", paging.page())
}

fn show_swap(user: User, edit tx: Tx, id: Int) -> Swap {
  error.found(tx.find<Swap>(access.swaps_seen_by(user), id))
}

data Terms is Json { recipient_id: Int, offered_shift_id: Int, wanted_shift_id: Int? = none }

fn create_swap(me: Member, edit tx: Tx, terms: Terms) -> Created<Swap> {
  claim never uses Plan.save

  // This refuses a swap that couldn't be accepted today. It's planned afresh when it's accepted.
  _ = plan_swap(edit tx, me.id, terms)
  added = tx.execute_one<Swap>("""
    insert into {access.swaps_of(me)} (proposer_id, recipient_id, offered_shift_id, wanted_shift_id, status)
    values ({me.id}, {terms.recipient_id}, {terms.offered_shift_id}, {terms.wanted_shift_id}, {Status.pending})
    on conflict do nothing returning *
    """)
  Created(added else fail error.conflict("That swap is already pending.", code: "already_proposed"))
}

fn accept(me: Member, edit tx: Tx, id: Int, _body: NoBody) -> Swap {
  // It accepts the swap that was asked for, once, and moves nothing else.
  claim before settle(by, _, asked, answer) { by.id == me.id and asked == id and answer is :accept }
  claim if succeeds { settle returned _ }
  claim settle.calls.size <= 1
  claim never uses Plan.save except [settle]

  settle(me, edit tx, id, :accept)
}

fn decline(me: Member, edit tx: Tx, id: Int, _body: NoBody) -> Swap {
  claim carry_out never called
  claim never uses Plan.save except [carry_out]

  settle(me, edit tx, id, :decline)
}

fn withdraw(me: Member, edit tx: Tx, id: Int, _body: NoBody) -> Swap {
  claim carry_out never called
  claim never uses Plan.save except [carry_out]

  settle(me, edit tx, id, :withdraw)
}

fn settle(me: Member, edit tx: Tx, id: Int, answer: Answer) -> Swap {
  // Shifts move only when the recipient accepts a swap that's still pending, and only once.
  claim before carry_out(_, swap) {
    answer is :accept and swap.status is :pending and swap.recipient_id == me.id
  }

  claim carry_out.calls.size <= 1
  claim never uses Plan.save except [carry_out]

  // It's the swap that was asked for, and it has been saved as accepted.
  claim before carry_out(_, swap) {
    any find_own(_, _, asked) returned found { asked == id and found == swap }
  }

  claim before carry_out(_, swap) { close(swap: swap, status: :accepted) returned _ }

  // A swap is saved with this answer or not at all, and as accepted only if its shifts then move.
  claim before close(_, _, swap, status) { swap.status is :pending and status == answer.status }
  claim if succeeds and answer is :accept {
    after close returned _ { carry_out returned _ }
  }

  // The first acceptance doesn't succeed without moving them.
  claim if succeeds and answer is :accept {
    after judge(_, _) returned :first { carry_out returned _ }
  }

  swap = find_own(me, edit tx, id)
  answerer_id = match answer {
    :accept | :decline => swap.recipient_id
    :withdraw => swap.proposer_id
  }

  if me.id != answerer_id {
    fail error.forbidden("That's for the swap's other member to do.")
  }

  match judge(swap.status, answer) {
    :first => {}
    :repeat => return swap
    :too_late => fail error.conflict("That swap is {swap.status}.", code: "swap_closed")
  }

  // The status is saved first, or moving the shifts would make this swap lapse too.
  settled = close(me, edit tx, swap, answer.status)
  if answer is :accept { carry_out(edit tx, swap) }
  settled
}

fn find_own(me: Member, edit tx: Tx, id: Int) -> Swap {
  error.found(tx.find<Swap>(access.swaps_of(me), id))
}

fn close(me: Member, edit tx: Tx, swap: Swap, status: Status) -> Swap {
  claim if succeeds {
    any Tx.save<access.Swaps, sql.Everyone, Swap>(_, _, _, saved) returned _ {
      saved == Swap { ..swap, status }
    }
  }

  closed = Swap { ..swap, status }
  tx.save(access.swaps_of(me), swap, closed)
  closed
}

// ## Moving the shifts

fn carry_out(edit tx: Tx, swap: Swap) {
  // It saves each side of the swap, and nothing else.
  claim if succeeds {
    any Plan.save(plan, _) returned _ { is_offered_side(plan, swap) }
  }

  claim if succeeds and swap.wanted_shift_id is not none {
    any Plan.save(plan, _) returned _ { is_wanted_side(plan, swap) }
  }

  claim before Plan.save(plan, _) { is_offered_side(plan, swap) or is_wanted_side(plan, swap) }
  claim Plan.save.calls.size <= if swap.wanted_shift_id is none { 1 } else { 2 }

  terms = Terms {
    recipient_id: swap.recipient_id,
    offered_shift_id: swap.offered_shift_id,
    wanted_shift_id: swap.wanted_shift_id,
  }

  for plan in plan_swap(edit tx, swap.proposer_id, terms) { plan.save(edit tx) }
}

spec fn is_offered_side(plan: Plan, swap: Swap) -> Bool {
  hands_over(plan, swap.offered_shift_id, swap.proposer_id, swap.recipient_id)
}

spec fn is_wanted_side(plan: Plan, swap: Swap) -> Bool {
  swap.wanted_shift_id is some(wanted)
    and hands_over(plan, wanted, swap.recipient_id, swap.proposer_id)
}

// The plan passes the giver's place on that shift to the taker, and its credit to the institute on
// the taker's row. Everyone else keeps their place and their credit.
spec fn hands_over(plan: Plan, shift_id: Int, giver_id: Int, taker_id: Int) -> Bool {
  (before, after) = (plan.before.holders, plan.after.holders)
  before.has(giver_id)
    and not before.has(taker_id)
    and not after.has(giver_id)
    and every id: Int {
      id == giver_id or id == taker_id or after.get(id) == before.get(id)
    }
    and any shifts.find_upcoming(_, id) returned shift {
      id == shift_id and shift.id == plan.shift_id
    }
    and any members.find(_, id) returned taker {
      id == taker_id
        and after.get(taker_id) is some(taken)
        and taker.institute_id == some(taken.institute_id)
    }
}

// Both sides are planned from the crews as they are now. They can't be the same shift, because a
// member can't take a shift that they already hold.
fn plan_swap(edit tx: Tx, proposer_id: Int, terms: Terms) -> List<Plan> {
  Terms { recipient_id, offered_shift_id: offered, wanted_shift_id } = terms
  var plans: List<Plan> = [plan_side(edit tx, offered, proposer_id, recipient_id, wanted_shift_id)]
  if wanted_shift_id is some(wanted) {
    plans.push(plan_side(edit tx, wanted, recipient_id, proposer_id, offered))
  }

  plans
}

// `in_return` is the shift that the taker gives up, which may be at the same time as this one.
fn plan_side(edit tx: Tx, shift_id: Int, giver_id: Int, taker_id: Int, in_return: Int?) -> Plan {
  shift = shifts.find_upcoming(edit tx, shift_id)
  taker = bookings.as_holder(edit tx, taker_id, shift)
  stints.require_free(
    edit tx,
    taker_id,
    shift.id,
    shift.starts_at,
    shift.ends_at,
    apart_from: in_return,
  )
  bookings.plan(edit tx, shift, crew => crew.handed_over(giver_id, taker_id, taker))
}

// Closes the pending swaps of a place that its holder has given up or lost. Otherwise one could be
// accepted long afterward, if they came to hold that shift again.
pub fn lapse(edit tx: Tx, shift_id: Int, member_id: Int) {
  tx.execute("""
    update {access.swaps_of_place(shift_id, member_id)} set status = {Status.lapsed}
    where status = {Status.pending}
    """)
}
