// Whether a claim would add to the work left without anyone, which is step 1 of the choice.
part of staffing

// A tie that a claim would make, which would cost its analyst her place in the rivals' pools.
data Tie { analyst: Name, company: Name }

fn Tie.bars(self, ledger: Ledger, name: Str, company: Str) -> Bool {
  name == @analyst and ledger.are_rivals(@company, company)
}

spec fn stays_eligible(ledger: Ledger, tie: Tie, name: Str, company: Str, now: Moment) -> Bool {
  is_eligible(ledger, name, company, now)
    and not (name == tie.analyst and ledger.are_rivals(tie.company, company))
}

spec fn becomes_last(
  ledger: Ledger,
  tie: Tie,
  name: Str,
  company: Str,
  queue: Queue,
  now: Moment,
) -> Bool {
  is_queued(ledger, company, queue, now)
    and stays_eligible(ledger, tie, name, company, now)
    and every other, _ in ledger.analysts {
      other == name or not stays_eligible(ledger, tie, other, company, now)
    }
}

// What `may_take` would say once the tie was made, with this queue.
spec fn may_still_take(
  ledger: Ledger,
  tie: Tie,
  name: Str,
  company: Str,
  queue: Queue,
  now: Moment,
) -> Bool {
  opaque
  stays_eligible(ledger, tie, name, company, now)
    and ledger.rivals.get(company) is some(rivals)
    and every rival in rivals { not becomes_last(ledger, tie, name, rival, queue, now) }
}

// Somebody would be granted this company's packets now, and nobody after the tie.
spec fn loses_last_taker(
  ledger: Ledger,
  tie: Tie,
  company: Str,
  queue: Queue,
  now: Moment,
) -> Bool {
  has_taker(ledger, company, queue, now) and not any name, _ in ledger.analysts {
    may_still_take(ledger, tie, name, company, queue, now)
  }
}

// The claim would be granted, and would add nothing to the work left without anyone.
spec fn is_harmless(ledger: Ledger, tie: Tie, now: Moment) -> Bool {
  may_take(ledger, tie.analyst, tie.company, now)
    and every company, _ in ledger.rivals { not gains_a_gap(ledger, tie, company, now) }
}

spec fn gains_a_gap(ledger: Ledger, tie: Tie, company: Str, now: Moment) -> Bool {
  (has_waiting(ledger, company) and loses_last_taker(ledger, tie, company, :as_it_is, now))
    or (has_barred_holder(ledger, company, now)
      and loses_last_taker(ledger, tie, company, :once_returned, now))
}

fn Staffing.becomes_last(self, tie: Tie, name: Name, company: Name, queue: Queue) -> Bool {
  claim result == becomes_last(@ledger, tie, name, company, queue, @now)

  pool = @pools[company]
  pool.has_packet_in(queue)
    and pool.eligible.has(name)
    and not tie.bars(@ledger, name, company)
    and pool.eligible.all(other => other == name or tie.bars(@ledger, other, company))
}

fn Staffing.may_still_take(self, tie: Tie, name: Name, company: Str, queue: Queue) -> Bool {
  claim result == may_still_take(@ledger, tie, name, company, queue, @now)

  @is_eligible(name, company)
    and not tie.bars(@ledger, name, company)
    and @ledger.rivals[company].all(rival => not @becomes_last(tie, name, rival, queue))
}

fn Staffing.loses_last_taker(self, tie: Tie, company: Str, queue: Queue) -> Bool {
  claim result == loses_last_taker(@ledger, tie, company, queue, @now)

  for name, _ in @ledger.analysts {
    if @may_still_take(tie, name, company, queue) { return false }
  }

  @reviewer_count(company) > 0 and not @is_stuck(company, queue)
}

fn Staffing.gains_a_gap(self, tie: Tie, company: Name) -> Bool {
  claim result == gains_a_gap(@ledger, tie, company, @now)

  pool = @pools[company]
  (pool.has_waiting and @loses_last_taker(tie, company, :as_it_is))
    or (pool.has_barred_holder and @loses_last_taker(tie, company, :once_returned))
}

// A tie can only affect the rivals, who lose a reviewer, and their own rivals, whose reviewers may
// then be needed.
fn Staffing.within_reach(self, company: Str) -> Set<Name> {
  claim @ledger.rivals.get(company) is some(rivals) and every rival in rivals {
    result.has(rival) and @ledger.rivals.get(rival) is some(further) and result.has_all(further)
  }

  rivals = @ledger.rivals[company]
  var near = copy rivals
  for rival in rivals { near.add_all(@ledger.rivals[rival]) }
  near
}

// A company keeps its takers if the tie bars nobody from it, or from any of its rivals.
proof fn keeps_distant_taker(ledger: Ledger, tie: Tie, company: Name, queue: Queue, now: Moment) {
  require ledger.rivals.get(company) is some(rivals)
    and not ledger.are_rivals(tie.company, company)
    and every rival in rivals { not ledger.are_rivals(tie.company, rival) }
  claim not loses_last_taker(ledger, tie, company, queue, now)
}

fn Staffing.is_harmless(self, tie: Tie) -> Bool {
  claim result == is_harmless(@ledger, tie, @now)

  near = @within_reach(tie.company)
  prove every company, _ in @ledger.rivals {
    if not near.has(company) { not gains_a_gap(@ledger, tie, company, @now) }
  } by {
    keeps_distant_taker(@ledger, tie, company, :as_it_is, @now)
    keeps_distant_taker(@ledger, tie, company, :once_returned, @now)
  }

  @is_eligible(tie.analyst, tie.company)
    and not @is_needed_by_rival(tie.analyst, tie.company, :as_it_is)
    and not near.any(company => @gains_a_gap(tie, company))
}
