// The work that's left without anyone.
part of staffing

// The packets that are waiting, or those that would be once all barred holders had returned theirs.
// A return changes nobody's eligibility, so that's all that it would change.
type Queue = as_it_is | once_returned

spec fn is_queued(ledger: Ledger, company: Str, queue: Queue, now: Moment) -> Bool {
  has_waiting(ledger, company)
    or (queue is :once_returned and has_barred_holder(ledger, company, now))
}

fn Pool.has_packet_in(self, queue: Queue) -> Bool {
  @has_waiting or (queue is :once_returned and @has_barred_holder)
}

// She's the only one who could take over from a barred holder at one of the company's rivals.
spec fn is_last_replacement(ledger: Ledger, name: Str, company: Str, now: Moment) -> Bool {
  opaque
  ledger.rivals.get(company) is some(rivals) and any rival in rivals {
    has_barred_holder(ledger, rival, now) and is_only_one_eligible(ledger, name, rival, now)
  }
}

// With this queue, the ledger would grant somebody a waiting packet of this company's.
spec fn has_taker(ledger: Ledger, company: Str, queue: Queue, now: Moment) -> Bool {
  any name, _ in ledger.analysts {
    may_take(ledger, name, company, now)
      and (queue is :as_it_is or not is_last_replacement(ledger, name, company, now))
  }
}

spec fn is_left_without_anyone(ledger: Ledger, packet: Packet, now: Moment) -> Bool {
  if packet.stage is :waiting {
    not has_taker(ledger, packet.company, :as_it_is, now)
  } else {
    is_holder_barred(ledger, packet, now)
      and not has_taker(ledger, packet.company, :once_returned, now)
  }
}

// Whether she's the last eligible reviewer of a rival's packet in this queue.
fn Staffing.is_needed_by_rival(self, analyst: Name, company: Str, queue: Queue) -> Bool {
  claim result
    == (is_needed_by_rival(@ledger, analyst, company, @now)
      or (queue is :once_returned and is_last_replacement(@ledger, analyst, company, @now)))

  @ledger.rivals[company].any(rival => @is_last_reviewer(analyst, rival, queue))
}

fn Staffing.is_last_reviewer(self, analyst: Name, company: Str, queue: Queue) -> Bool {
  claim result
    == (is_queued(@ledger, company, queue, @now)
      and is_only_one_eligible(@ledger, analyst, company, @now))

  pool = @pools[company]
  pool.has_packet_in(queue) and pool.eligible.size == 1 and pool.eligible.has(analyst)
}

// Whether everyone who is eligible for this company is the last reviewer of a rival packet in the
// queue.
fn Staffing.is_stuck(self, company: Str, queue: Queue) -> Bool {
  claim result
    == (has_reviewer(@ledger, company, @now) and not has_taker(@ledger, company, queue, @now))

  eligible = @pools[company].eligible
  not eligible.is_empty() and eligible.all(analyst => @is_needed_by_rival(analyst, company, queue))
}

fn Staffing.stuck_among(self, companies: [Name], queue: Queue) -> Set<Name> {
  claim every company in companies {
    result.has(company)
      == (has_reviewer(@ledger, company, @now) and not has_taker(@ledger, company, queue, @now))
  }

  Set.of(companies.filter(company => @is_stuck(company, queue)))
}

// Why a packet can't get a reviewer.
pub table Gap | explanation: Str {
  nobody      | "nobody is eligible"
  stuck       | "stuck: everyone eligible is a rival packet's last reviewer"
}

// Returns the packets that are waiting or have a barred holder, and that nobody can take on.
pub fn Staffing.gaps(self) -> Map<Name, Gap> {
  claim every name, packet in @ledger.packets {
    result.has(name) == is_left_without_anyone(@ledger, packet, @now)
  }

  claim every name, gap in result {
    @ledger.packets.get(name) is some(packet)
      and (gap is :stuck) == has_reviewer(@ledger, packet.company, @now)
  }

  stuck_now = @stuck_among(@pools.keys(), :as_it_is)
  stuck_once_returned =
    @stuck_among(@pools.keys().filter(company => @pools[company].has_barred_holder), :once_returned)
  var gaps = Map<Name, Gap>()
  for name, packet in @ledger.packets {
    invariant every done, other in @ledger.packets {
      gaps.has(done) == (not _rest.has(done) and is_left_without_anyone(@ledger, other, @now))
    }

    if packet.stage is not :waiting and not @is_holder_barred(packet) { continue }
    stuck = if packet.stage is :waiting { stuck_now } else { stuck_once_returned }
    prove packet.stage is :waiting or @pools[packet.company].has_barred_holder
    if @reviewer_count(packet.company) == 0 {
      gaps[name] = :nobody
    } else if stuck.has(packet.company) {
      gaps[name] = :stuck
    }
  }

  gaps
}
