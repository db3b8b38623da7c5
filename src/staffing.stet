// Who could review what, and which packet an analyst should take next. This only advises: the
// ledger checks every claim for itself.
import ./ledger {
  Claim, Ledger, Packet, has_reviewer, has_waiting, is_eligible, is_needed_by_rival,
  is_only_one_eligible, may_take,
}
import ./names { Name }
import ./refusals { Refusal }

// The people around one company. `tied` have a binding claim on it, and `eligible` may take its
// packets.
data Pool { tied: Set<Name>, eligible: Set<Name>, has_waiting: Bool }

// The ledger at one moment, indexed so that no question has to go through the history again.
pub type Staffing {
  pub readonly ledger: read Ledger,
  pub readonly now: Moment,
  pools: Map<Name, Pool>,
}
  claim every company, _ in @ledger.rivals { @pools.has(company) }
  claim every company, pool in @pools { is_accurate(pool, @ledger, company, @now) }

spec fn is_accurate(pool: Pool, ledger: Ledger, company: Str, now: Moment) -> Bool {
  (every name: Name { pool.tied.has(name) == is_tied(ledger, name, company, now) })
    and (every name: Name {
      pool.eligible.has(name) == is_eligible(ledger, name, company, now)
    })
    and pool.has_waiting == has_waiting(ledger, company)
}

spec fn still_binds(ledger: Ledger, entry: Claim, now: Moment) -> Bool {
  not (entry.closed is some(closed) and now - closed >= ledger.period)
}

spec fn is_tied(ledger: Ledger, name: Str, company: Str, now: Moment) -> Bool {
  any entry in ledger.history {
    entry.analyst == name and entry.company == company and still_binds(ledger, entry, now)
  }
}

pub fn Staffing.new(ledger: Ledger, now: Moment) -> Staffing {
  claim identical(result.ledger, ledger) and result.now == now

  ties = ties_by_company(ledger, now)
  waiting = waiting_companies(ledger)
  var pools = Map<Name, Pool>()
  for company, rivals in ledger.rivals {
    invariant every done, _ in ledger.rivals { _rest.has(done) or pools.has(done) }
    invariant every done, pool in pools { is_accurate(pool, ledger, done, now) }

    eligible = active_except(ledger, tied_to_any(ties, rivals))
    prove every name: Name {
      eligible.has(name) == is_eligible(ledger, name, company, now)
    }

    pools[company] = Pool { tied: ties[company], eligible, has_waiting: waiting.has(company) }
  }

  Staffing { ledger, now, pools }
}

fn ties_by_company(ledger: Ledger, now: Moment) -> Map<Name, Set<Name>> {
  claim every company, _ in ledger.rivals {
    result.get(company) is some(tied)
      and every name: Name { tied.has(name) == is_tied(ledger, name, company, now) }
  }

  var ties = Map<Name, Set<Name>>()
  for company, _ in ledger.rivals { ties[company] = Set() }
  for at, entry in ledger.history {
    invariant every company, _ in ledger.rivals { ties.has(company) }
    invariant every company, tied in ties {
      every name: Name {
        tied.has(name) == any i in 0..at {
          ledger.history[i].analyst == name
            and ledger.history[i].company == company
            and still_binds(ledger, ledger.history[i], now)
        }
      }
    }

    if ledger.is_binding(entry, now) { _ = ties[entry.company].add(entry.analyst) }
  }

  ties
}

fn tied_to_any(ties: Map<Name, Set<Name>>, companies: Set<Name>) -> Set<Name> {
  claim every name: Name {
    result.has(name)
      == any company in companies { ties.get(company) is some(tied) and tied.has(name) }
  }

  var found = Set<Name>()
  for company in companies { found.add_all(ties[company]) }
  found
}

fn waiting_companies(ledger: Ledger) -> Set<Name> {
  claim every company: Name { result.has(company) == has_waiting(ledger, company) }

  var companies = Set<Name>()
  for _, packet in ledger.packets {
    if packet.stage is :waiting { _ = companies.add(packet.company) }
  }

  companies
}

fn active_except(ledger: Ledger, barred: Set<Name>) -> Set<Name> {
  claim every name: Name {
    result.has(name)
      == (ledger.analysts.get(name) is some(analyst)
        and not analyst.is_retired
        and not barred.has(name))
  }

  var active = Set<Name>()
  for name, analyst in ledger.analysts {
    if not analyst.is_retired and not barred.has(name) { _ = active.add(name) }
  }

  active
}

pub fn Staffing.reviewer_count(self, company: Str) -> Int {
  claim (result > 0) == has_reviewer(@ledger, company, @now)

  @pools[company].eligible.size
}

pub fn Staffing.is_eligible(self, analyst: Name, company: Str) -> Bool {
  claim result == is_eligible(@ledger, analyst, company, @now)

  @pools[company].eligible.has(analyst)
}

// The reviewers that a company's waiting packets would have without her. It's none if nothing is
// waiting, or she isn't one of them.
fn Staffing.left_without(self, analyst: Name, company: Str) -> Size? {
  claim (result == 0)
    == (has_waiting(@ledger, company) and is_only_one_eligible(@ledger, analyst, company, @now))

  pool = @pools[company]
  if pool.has_waiting and pool.eligible.has(analyst) { pool.eligible.size - 1 } else { none }
}

// The fewest reviewers left for any waiting packet that would lose the analyst if she took on this
// company. It's none if no packet would lose her.
fn Staffing.fewest_left(self, analyst: Name, company: Str) -> Int? {
  claim (result == 0) == is_needed_by_rival(@ledger, analyst, company, @now)

  var fewest: Int? = none
  rivals = @ledger.rivals[company]
  for rival in rivals {
    invariant (fewest else 0) >= 0
    invariant (fewest == 0) == any done in rivals {
      not _rest.has(done)
        and has_waiting(@ledger, done)
        and is_only_one_eligible(@ledger, analyst, done, @now)
    }

    left = @left_without(analyst, rival) else continue
    fewest = min(fewest else left, left)
  }

  fewest
}

// Whether everyone who is eligible for this company is some rival packet's last reviewer.
fn Staffing.is_stuck(self, company: Str) -> Bool {
  claim result == (has_reviewer(@ledger, company, @now) and not has_taker(@ledger, company, @now))

  eligible = @pools[company].eligible
  not eligible.is_empty() and eligible.all(analyst => @fewest_left(analyst, company) == 0)
}

// The ledger would grant somebody a waiting packet of this company's.
spec fn has_taker(ledger: Ledger, company: Str, now: Moment) -> Bool {
  any name, _ in ledger.analysts { may_take(ledger, name, company, now) }
}

spec fn is_left_without_anyone(ledger: Ledger, packet: Packet, now: Moment) -> Bool {
  not has_taker(ledger, packet.company, now)
    and (packet.stage is :waiting
      or (packet.stage is :held(at)
        and ledger.history.get(at) is some(entry)
        and not is_eligible(ledger, entry.analyst, packet.company, now)))
}

// Why a packet can't get a reviewer.
pub table Gap | explanation: Str {
  nobody      | "nobody is eligible"
  stuck       | "stuck: everyone eligible is a rival packet's last reviewer"
}

// Whether the packet is waiting, or its holder has been barred from it by a new rivalry.
fn Staffing.needs_someone(self, packet: Packet) -> Bool {
  match packet.stage {
    :waiting => true
    :held(at) => not @is_eligible(@ledger.history[at].analyst, packet.company)
    :finished | :withdrawn => false
  }
}

// Returns the packets that need someone, and that nobody can take on.
pub fn Staffing.gaps(self) -> Map<Name, Gap> {
  claim every name, packet in @ledger.packets {
    result.has(name) == is_left_without_anyone(@ledger, packet, @now)
  }

  claim every name, gap in result {
    @ledger.packets.get(name) is some(packet)
      and (gap is :stuck) == has_reviewer(@ledger, packet.company, @now)
  }

  stuck = Set.of(@pools.keys().filter(company => @is_stuck(company)))
  prove every company, _ in @ledger.rivals {
    stuck.has(company)
      == (has_reviewer(@ledger, company, @now) and not has_taker(@ledger, company, @now))
  }

  var gaps = Map<Name, Gap>()
  for name, packet in @ledger.packets {
    invariant every done, other in @ledger.packets {
      gaps.has(done) == (not _rest.has(done) and is_left_without_anyone(@ledger, other, @now))
    }

    if not @needs_someone(packet) { continue }
    if @reviewer_count(packet.company) == 0 {
      gaps[name] = :nobody
    } else if stuck.has(packet.company) {
      gaps[name] = :stuck
    }
  }

  gaps
}

// A claim that bars its analyst from `rival`. It's a conflict if she's tied to that company too.
pub data Affected { entry: Claim, rival: Name, is_conflict: Bool }

// Returns the binding claims on either of two rivals, oldest first.
pub fn Staffing.affected_claims(self, first: Name, second: Name) -> List<Affected> {
  claim result.map(found => found.entry) == @ledger.history.filter(entry => {
    (entry.company == first or entry.company == second) and still_binds(@ledger, entry, @now)
  })

  claim every found in result {
    found.rival == (if found.entry.company == first { second } else { first })
      and found.is_conflict == is_tied(@ledger, found.entry.analyst, found.rival, @now)
  }

  var affected = List<Affected>()
  for entry in @ledger.history {
    if (entry.company == first or entry.company == second) and @ledger.is_binding(entry, @now) {
      rival = if entry.company == first { second } else { first }
      affected.push(Affected { entry, rival, is_conflict: @pools[rival].tied.has(entry.analyst) })
    }
  }

  affected
}

// What it would cost to give the analyst a company's packet. The fields are compared in order, and
// less is better.
data Cost {
  strands_a_packet: Bool,
  makes_a_new_tie: Bool,
  someone_tied_could_do_it: Bool,
  scarcity: Int,
}

Cost is Ordered

fn Staffing.cost(self, analyst: Name, company: Str) -> Cost {
  pool = @pools[company]
  fewest = @fewest_left(analyst, company)
  Cost {
    strands_a_packet: fewest == 0,
    makes_a_new_tie: not pool.tied.has(analyst),
    someone_tied_could_do_it: pool.tied.any(other => other != analyst and pool.eligible.has(other)),
    scarcity: -(fewest else Int.max_value()),
  }
}

// Returns the cheapest waiting packet that the analyst is eligible for, and the oldest of equals.
// If every one would strand another, it still returns one, so that the ledger's refusal says why.
pub fn Staffing.best_packet(self, analyst: Name) -> Name {
  @ledger.check_active(analyst)
  var seen = Set<Name>(), candidates = List<(Name, Cost)>()
  for name, packet in @ledger.packets {
    if packet.stage is :waiting
        and seen.add(packet.company)
        and @is_eligible(analyst, packet.company) {
      candidates.push((name, @cost(analyst, packet.company)))
    }
  }

  (best, _) = candidates.min_by(((_, cost)) => cost) else fail Refusal.nothing_to_claim(analyst)
  best
}
