// Who could review what. The parts use that to find the work left without anyone, to choose a
// packet and to report on a rivalry. All of this only advises: the ledger checks every claim for
// itself.
import ./ledger {
  Exposure, Ledger, Packet, has_reviewer, has_waiting, is_eligible, is_needed_by_rival,
  is_only_one_eligible, may_take,
}
import ./names { Name }
import ./refusals { Refusal }

part staffing/gaps, staffing/forecast, staffing/choice, staffing/rivalry

// The people and the work around one company.
data Pool {
  tied: Set<Name>,      // who has a binding claim or disclosure on it
  eligible: Set<Name>,  // who may take its packets
  has_waiting: Bool = false,
  has_barred_holder: Bool = false,
}

// The ledger at one moment, indexed so that no question has to go through the history again.
pub type Staffing {
  pub readonly ledger: read Ledger,
  pub readonly now: Moment,
  pools: Map<Name, Pool>,
}
  claim every company, _ in @ledger.rivals { @pools.has(company) }
  claim every company, pool in @pools { has_right_people(pool, @ledger, company, @now) }
  claim every company, pool in @pools {
    pool.has_waiting == has_waiting(@ledger, company)
      and pool.has_barred_holder == has_barred_holder(@ledger, company, @now)
  }

spec fn has_right_people(pool: Pool, ledger: Ledger, company: Str, now: Moment) -> Bool {
  (every name: Name { pool.tied.has(name) == is_tied(ledger, name, company, now) })
    and (every name: Name {
      pool.eligible.has(name) == is_eligible(ledger, name, company, now)
    })
    and pool.eligible.size == head_count(ledger, company, now)
}

spec fn still_binds(ledger: Ledger, entry: Exposure, now: Moment) -> Bool {
  not (entry.closed is some(closed) and now - closed >= ledger.period)
}

spec fn is_tied(ledger: Ledger, name: Str, company: Str, now: Moment) -> Bool {
  any entry in ledger.history {
    entry.analyst == name and entry.company == company and still_binds(ledger, entry, now)
  }
}

spec fn head_count(ledger: Ledger, company: Str, now: Moment) -> Int {
  ledger.analysts.entry_list().count(entry => is_eligible(ledger, entry.key, company, now))
}

// The packet is held, and its holder has been barred from it since her claim.
spec fn is_holder_barred(ledger: Ledger, packet: Packet, now: Moment) -> Bool {
  packet.stage is :held(at)
    and ledger.history.get(at) is some(entry)
    and not is_eligible(ledger, entry.analyst, packet.company, now)
}

spec fn has_barred_holder(ledger: Ledger, company: Str, now: Moment) -> Bool {
  opaque
  any _, packet in ledger.packets {
    packet.company == company and is_holder_barred(ledger, packet, now)
  }
}

pub fn Staffing.new(ledger: Ledger, now: Moment) -> Staffing {
  claim identical(result.ledger, ledger) and result.now == now

  ties = ties_by_company(ledger, now)
  var pools = Map<Name, Pool>()
  for company, rivals in ledger.rivals {
    invariant every done, _ in ledger.rivals { _rest.has(done) or pools.has(done) }
    invariant every done, pool in pools { has_right_people(pool, ledger, done, now) }
    invariant every _, pool in pools { not pool.has_waiting and not pool.has_barred_holder }

    eligible = active_except(ledger, tied_to_any(ties, rivals))
    prove every name: Name {
      eligible.has(name) == is_eligible(ledger, name, company, now)
    }

    prove eligible.size == head_count(ledger, company, now)
    pools[company] = Pool { tied: ties[company], eligible }
  }

  for _, packet in ledger.packets {
    invariant every company, _ in ledger.rivals { pools.has(company) }
    invariant every company, pool in pools { has_right_people(pool, ledger, company, now) }
    invariant every company, pool in pools {
      pool.has_waiting == any done, other in ledger.packets {
        not _rest.has(done) and other.company == company and other.stage is :waiting
      }
    }

    invariant every company, pool in pools {
      pool.has_barred_holder == any done, other in ledger.packets {
        not _rest.has(done) and other.company == company and is_holder_barred(ledger, other, now)
      }
    }

    if packet.stage is :waiting { pools[packet.company].has_waiting = true }
    if bars_holder(pools, ledger, packet) { pools[packet.company].has_barred_holder = true }
  }

  Staffing { ledger, now, pools }
}

// This takes the pools, since it's also needed before there's a Staffing.
fn bars_holder(pools: Map<Name, Pool>, ledger: Ledger, packet: Packet) -> Bool {
  packet.stage is :held(at) and not pools[packet.company].eligible.has(ledger.history[at].analyst)
}

fn ties_by_company(ledger: Ledger, now: Moment) -> Map<Name, Set<Name>> {
  claim every company, _ in ledger.rivals {
    result.get(company) is some(tied)
      and every name: Name { tied.has(name) == is_tied(ledger, name, company, now) }
  }

  var ties = Map<Name, Set<Name>>()
  for company, _ in ledger.rivals { ties[company] = Set() }
  for at, entry in ledger.history {
    invariant every company, _ in ledger.rivals { ties.has(company) }
    invariant every company, tied in ties {
      every name: Name {
        tied.has(name) == any i in 0..at {
          ledger.history[i].analyst == name
            and ledger.history[i].company == company
            and still_binds(ledger, ledger.history[i], now)
        }
      }
    }

    if ledger.is_binding(entry, now) { _ = ties[entry.company].add(entry.analyst) }
  }

  ties
}

fn tied_to_any(ties: Map<Name, Set<Name>>, companies: Set<Name>) -> Set<Name> {
  claim every name: Name {
    result.has(name)
      == any company in companies { ties.get(company) is some(tied) and tied.has(name) }
  }

  var found = Set<Name>()
  for company in companies { found.add_all(ties[company]) }
  found
}

fn active_except(ledger: Ledger, barred: Set<Name>) -> Set<Name> {
  claim every name: Name {
    result.has(name)
      == (ledger.analysts.get(name) is some(analyst)
        and not analyst.is_retired
        and not barred.has(name))
  }

  claim result.size == ledger.analysts.entry_list()
    .count(entry => not entry.value.is_retired and not barred.has(entry.key))

  var active = Set<Name>()
  for name, analyst in ledger.analysts {
    if not analyst.is_retired and not barred.has(name) { _ = active.add(name) }
  }

  active
}

pub fn Staffing.reviewer_count(self, company: Str) -> Int {
  claim result == head_count(@ledger, company, @now)
  claim (result > 0) == has_reviewer(@ledger, company, @now)

  @pools[company].eligible.size
}

pub fn Staffing.is_eligible(self, analyst: Name, company: Str) -> Bool {
  claim result == is_eligible(@ledger, analyst, company, @now)

  @pools[company].eligible.has(analyst)
}

pub fn Staffing.is_holder_barred(self, packet: Packet) -> Bool {
  claim result == is_holder_barred(@ledger, packet, @now)

  bars_holder(@pools, @ledger, packet)
}
