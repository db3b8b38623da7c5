// Who could review what, and which packet an analyst should take next. This only advises: the
// ledger checks every claim for itself.
import ./ledger {
  Exposure, Ledger, Packet, has_reviewer, has_waiting, is_eligible, is_needed_by_rival,
  is_only_one_eligible, may_take,
}
import ./names { Name }
import ./refusals { Refusal }

// The people and the work around one company.
data Pool {
  tied: Set<Name>,      // who has a binding claim or disclosure on it
  eligible: Set<Name>,  // who may take its packets
  has_waiting: Bool = false,
  has_barred_holder: Bool = false,
}

// The ledger at one moment, indexed so that no question has to go through the history again.
pub type Staffing {
  pub readonly ledger: read Ledger,
  pub readonly now: Moment,
  pools: Map<Name, Pool>,
}
  claim every company, _ in @ledger.rivals { @pools.has(company) }
  claim every company, pool in @pools { has_right_people(pool, @ledger, company, @now) }
  claim every company, pool in @pools {
    pool.has_waiting == has_waiting(@ledger, company)
      and pool.has_barred_holder == has_barred_holder(@ledger, company, @now)
  }

spec fn has_right_people(pool: Pool, ledger: Ledger, company: Str, now: Moment) -> Bool {
  (every name: Name { pool.tied.has(name) == is_tied(ledger, name, company, now) })
    and (every name: Name {
      pool.eligible.has(name) == is_eligible(ledger, name, company, now)
    })
    and pool.eligible.size == head_count(ledger, company, now)
}

spec fn still_binds(ledger: Ledger, entry: Exposure, now: Moment) -> Bool {
  not (entry.closed is some(closed) and now - closed >= ledger.period)
}

spec fn is_tied(ledger: Ledger, name: Str, company: Str, now: Moment) -> Bool {
  any entry in ledger.history {
    entry.analyst == name and entry.company == company and still_binds(ledger, entry, now)
  }
}

spec fn head_count(ledger: Ledger, company: Str, now: Moment) -> Int {
  ledger.analysts.entry_list().count(entry => is_eligible(ledger, entry.key, company, now))
}

// The packet is held, and its holder has been barred from it since her claim.
spec fn is_holder_barred(ledger: Ledger, packet: Packet, now: Moment) -> Bool {
  packet.stage is :held(at)
    and ledger.history.get(at) is some(entry)
    and not is_eligible(ledger, entry.analyst, packet.company, now)
}

spec fn has_barred_holder(ledger: Ledger, company: Str, now: Moment) -> Bool {
  opaque
  any _, packet in ledger.packets {
    packet.company == company and is_holder_barred(ledger, packet, now)
  }
}

pub fn Staffing.new(ledger: Ledger, now: Moment) -> Staffing {
  claim identical(result.ledger, ledger) and result.now == now

  ties = ties_by_company(ledger, now)
  var pools = Map<Name, Pool>()
  for company, rivals in ledger.rivals {
    invariant every done, _ in ledger.rivals { _rest.has(done) or pools.has(done) }
    invariant every done, pool in pools { has_right_people(pool, ledger, done, now) }
    invariant every _, pool in pools { not pool.has_waiting and not pool.has_barred_holder }

    eligible = active_except(ledger, tied_to_any(ties, rivals))
    prove every name: Name {
      eligible.has(name) == is_eligible(ledger, name, company, now)
    }

    prove eligible.size == head_count(ledger, company, now)
    pools[company] = Pool { tied: ties[company], eligible }
  }

  for _, packet in ledger.packets {
    invariant every company, _ in ledger.rivals { pools.has(company) }
    invariant every company, pool in pools { has_right_people(pool, ledger, company, now) }
    invariant every company, pool in pools {
      pool.has_waiting == any done, other in ledger.packets {
        not _rest.has(done) and other.company == company and other.stage is :waiting
      }
    }

    invariant every company, pool in pools {
      pool.has_barred_holder == any done, other in ledger.packets {
        not _rest.has(done) and other.company == company and is_holder_barred(ledger, other, now)
      }
    }

    if packet.stage is :waiting { pools[packet.company].has_waiting = true }
    if bars_holder(pools, ledger, packet) { pools[packet.company].has_barred_holder = true }
  }

  Staffing { ledger, now, pools }
}

// This takes the pools, since it's also needed before there's a Staffing.
fn bars_holder(pools: Map<Name, Pool>, ledger: Ledger, packet: Packet) -> Bool {
  packet.stage is :held(at) and not pools[packet.company].eligible.has(ledger.history[at].analyst)
}

fn ties_by_company(ledger: Ledger, now: Moment) -> Map<Name, Set<Name>> {
  claim every company, _ in ledger.rivals {
    result.get(company) is some(tied)
      and every name: Name { tied.has(name) == is_tied(ledger, name, company, now) }
  }

  var ties = Map<Name, Set<Name>>()
  for company, _ in ledger.rivals { ties[company] = Set() }
  for at, entry in ledger.history {
    invariant every company, _ in ledger.rivals { ties.has(company) }
    invariant every company, tied in ties {
      every name: Name {
        tied.has(name) == any i in 0..at {
          ledger.history[i].analyst == name
            and ledger.history[i].company == company
            and still_binds(ledger, ledger.history[i], now)
        }
      }
    }

    if ledger.is_binding(entry, now) { _ = ties[entry.company].add(entry.analyst) }
  }

  ties
}

fn tied_to_any(ties: Map<Name, Set<Name>>, companies: Set<Name>) -> Set<Name> {
  claim every name: Name {
    result.has(name)
      == any company in companies { ties.get(company) is some(tied) and tied.has(name) }
  }

  var found = Set<Name>()
  for company in companies { found.add_all(ties[company]) }
  found
}

fn active_except(ledger: Ledger, barred: Set<Name>) -> Set<Name> {
  claim every name: Name {
    result.has(name)
      == (ledger.analysts.get(name) is some(analyst)
        and not analyst.is_retired
        and not barred.has(name))
  }

  claim result.size == ledger.analysts.entry_list()
    .count(entry => not entry.value.is_retired and not barred.has(entry.key))

  var active = Set<Name>()
  for name, analyst in ledger.analysts {
    if not analyst.is_retired and not barred.has(name) { _ = active.add(name) }
  }

  active
}

pub fn Staffing.reviewer_count(self, company: Str) -> Int {
  claim result == head_count(@ledger, company, @now)
  claim (result > 0) == has_reviewer(@ledger, company, @now)

  @pools[company].eligible.size
}

pub fn Staffing.is_eligible(self, analyst: Name, company: Str) -> Bool {
  claim result == is_eligible(@ledger, analyst, company, @now)

  @pools[company].eligible.has(analyst)
}

pub fn Staffing.is_holder_barred(self, packet: Packet) -> Bool {
  claim result == is_holder_barred(@ledger, packet, @now)

  bars_holder(@pools, @ledger, packet)
}

// She's one of the reviewers for a waiting packet of this company's.
spec fn is_wanted(ledger: Ledger, name: Str, company: Str, now: Moment) -> Bool {
  has_waiting(ledger, company) and is_eligible(ledger, name, company, now)
}

// The reviewers that a company's waiting packets would have without her. It's none if nothing is
// waiting, or she isn't one of them.
fn Staffing.left_without(self, analyst: Name, company: Str) -> Size? {
  claim (result is not none) == is_wanted(@ledger, analyst, company, @now)
  claim if result is some(left) { left == head_count(@ledger, company, @now) - 1 }

  pool = @pools[company]
  if pool.has_waiting and pool.eligible.has(analyst) { pool.eligible.size - 1 } else { none }
}

spec fn is_fewest_left(fewest: Int?, ledger: Ledger, name: Str, company: Str, now: Moment) -> Bool {
  ledger.rivals.get(company) is some(rivals)
    and (every rival in rivals {
      if is_wanted(ledger, name, rival, now) {
        fewest is some(left) and left < head_count(ledger, rival, now)
      }
    })
    and (fewest is none or any rival in rivals {
      is_wanted(ledger, name, rival, now)
        and fewest is some(left)
        and left == head_count(ledger, rival, now) - 1
    })
}

// The fewest reviewers left for any waiting packet that would lose the analyst if she took on this
// company. It's none if no packet would lose her.
fn Staffing.fewest_left(self, analyst: Name, company: Str) -> Int? {
  claim is_fewest_left(result, @ledger, analyst, company, @now)

  var fewest: Int? = none
  rivals = @ledger.rivals[company]
  for rival in rivals {
    invariant (fewest else 0) >= 0
    invariant every done in rivals {
      if not _rest.has(done) and is_wanted(@ledger, analyst, done, @now) {
        fewest is some(left) and left < head_count(@ledger, done, @now)
      }
    }

    invariant fewest is none or any done in rivals {
      is_wanted(@ledger, analyst, done, @now)
        and fewest is some(left)
        and left == head_count(@ledger, done, @now) - 1
    }

    left = @left_without(analyst, rival) else continue
    fewest = min(fewest else left, left)
  }

  fewest
}

// The packets that are waiting, or those that would be once all barred holders had returned theirs.
// A return changes nobody's eligibility, so that's all that it would change.
type Queue = as_it_is | once_returned

spec fn is_queued(ledger: Ledger, company: Str, queue: Queue, now: Moment) -> Bool {
  has_waiting(ledger, company)
    or (queue is :once_returned and has_barred_holder(ledger, company, now))
}

fn Pool.has_packet_in(self, queue: Queue) -> Bool {
  @has_waiting or (queue is :once_returned and @has_barred_holder)
}

// She's the only one who could take over from a barred holder at one of the company's rivals.
spec fn is_last_replacement(ledger: Ledger, name: Str, company: Str, now: Moment) -> Bool {
  opaque
  ledger.rivals.get(company) is some(rivals) and any rival in rivals {
    has_barred_holder(ledger, rival, now) and is_only_one_eligible(ledger, name, rival, now)
  }
}

// With this queue, the ledger would grant somebody a waiting packet of this company's.
spec fn has_taker(ledger: Ledger, company: Str, queue: Queue, now: Moment) -> Bool {
  any name, _ in ledger.analysts {
    may_take(ledger, name, company, now)
      and (queue is :as_it_is or not is_last_replacement(ledger, name, company, now))
  }
}

spec fn is_left_without_anyone(ledger: Ledger, packet: Packet, now: Moment) -> Bool {
  if packet.stage is :waiting {
    not has_taker(ledger, packet.company, :as_it_is, now)
  } else {
    is_holder_barred(ledger, packet, now)
      and not has_taker(ledger, packet.company, :once_returned, now)
  }
}

// Whether she's the last eligible reviewer of a rival's packet in this queue.
fn Staffing.is_needed_by_rival(self, analyst: Name, company: Str, queue: Queue) -> Bool {
  claim result
    == (is_needed_by_rival(@ledger, analyst, company, @now)
      or (queue is :once_returned and is_last_replacement(@ledger, analyst, company, @now)))

  @ledger.rivals[company].any(rival => @is_last_reviewer(analyst, rival, queue))
}

fn Staffing.is_last_reviewer(self, analyst: Name, company: Str, queue: Queue) -> Bool {
  claim result
    == (is_queued(@ledger, company, queue, @now)
      and is_only_one_eligible(@ledger, analyst, company, @now))

  pool = @pools[company]
  pool.has_packet_in(queue) and pool.eligible.size == 1 and pool.eligible.has(analyst)
}

// Whether everyone who is eligible for this company is the last reviewer of a rival packet in the
// queue.
fn Staffing.is_stuck(self, company: Str, queue: Queue) -> Bool {
  claim result
    == (has_reviewer(@ledger, company, @now) and not has_taker(@ledger, company, queue, @now))

  eligible = @pools[company].eligible
  not eligible.is_empty() and eligible.all(analyst => @is_needed_by_rival(analyst, company, queue))
}

fn Staffing.stuck_among(self, companies: [Name], queue: Queue) -> Set<Name> {
  claim every company in companies {
    result.has(company)
      == (has_reviewer(@ledger, company, @now) and not has_taker(@ledger, company, queue, @now))
  }

  Set.of(companies.filter(company => @is_stuck(company, queue)))
}

// Why a packet can't get a reviewer.
pub table Gap | explanation: Str {
  nobody      | "nobody is eligible"
  stuck       | "stuck: everyone eligible is a rival packet's last reviewer"
}

// Returns the packets that are waiting or have a barred holder, and that nobody can take on.
pub fn Staffing.gaps(self) -> Map<Name, Gap> {
  claim every name, packet in @ledger.packets {
    result.has(name) == is_left_without_anyone(@ledger, packet, @now)
  }

  claim every name, gap in result {
    @ledger.packets.get(name) is some(packet)
      and (gap is :stuck) == has_reviewer(@ledger, packet.company, @now)
  }

  stuck_now = @stuck_among(@pools.keys(), :as_it_is)
  stuck_once_returned =
    @stuck_among(@pools.keys().filter(company => @pools[company].has_barred_holder), :once_returned)
  var gaps = Map<Name, Gap>()
  for name, packet in @ledger.packets {
    invariant every done, other in @ledger.packets {
      gaps.has(done) == (not _rest.has(done) and is_left_without_anyone(@ledger, other, @now))
    }

    if packet.stage is not :waiting and not @is_holder_barred(packet) { continue }
    stuck = if packet.stage is :waiting { stuck_now } else { stuck_once_returned }
    prove packet.stage is :waiting or @pools[packet.company].has_barred_holder
    if @reviewer_count(packet.company) == 0 {
      gaps[name] = :nobody
    } else if stuck.has(packet.company) {
      gaps[name] = :stuck
    }
  }

  gaps
}

// A tie that a claim would make, which would cost its analyst her place in the rivals' pools.
data Tie { analyst: Name, company: Name }

fn Tie.bars(self, ledger: Ledger, name: Str, company: Str) -> Bool {
  name == @analyst and ledger.are_rivals(@company, company)
}

spec fn stays_eligible(ledger: Ledger, tie: Tie, name: Str, company: Str, now: Moment) -> Bool {
  is_eligible(ledger, name, company, now)
    and not (name == tie.analyst and ledger.are_rivals(tie.company, company))
}

spec fn becomes_last(
  ledger: Ledger,
  tie: Tie,
  name: Str,
  company: Str,
  queue: Queue,
  now: Moment,
) -> Bool {
  is_queued(ledger, company, queue, now)
    and stays_eligible(ledger, tie, name, company, now)
    and every other, _ in ledger.analysts {
      other == name or not stays_eligible(ledger, tie, other, company, now)
    }
}

// What `may_take` would say once the tie was made, with this queue.
spec fn may_still_take(
  ledger: Ledger,
  tie: Tie,
  name: Str,
  company: Str,
  queue: Queue,
  now: Moment,
) -> Bool {
  opaque
  stays_eligible(ledger, tie, name, company, now)
    and ledger.rivals.get(company) is some(rivals)
    and every rival in rivals { not becomes_last(ledger, tie, name, rival, queue, now) }
}

// Somebody would be granted this company's packets now, and nobody after the tie.
spec fn loses_last_taker(
  ledger: Ledger,
  tie: Tie,
  company: Str,
  queue: Queue,
  now: Moment,
) -> Bool {
  has_taker(ledger, company, queue, now) and not any name, _ in ledger.analysts {
    may_still_take(ledger, tie, name, company, queue, now)
  }
}

// The claim would be granted, and would add nothing to the work left without anyone.
spec fn is_harmless(ledger: Ledger, tie: Tie, now: Moment) -> Bool {
  may_take(ledger, tie.analyst, tie.company, now)
    and every company, _ in ledger.rivals { not gains_a_gap(ledger, tie, company, now) }
}

spec fn gains_a_gap(ledger: Ledger, tie: Tie, company: Str, now: Moment) -> Bool {
  (has_waiting(ledger, company) and loses_last_taker(ledger, tie, company, :as_it_is, now))
    or (has_barred_holder(ledger, company, now)
      and loses_last_taker(ledger, tie, company, :once_returned, now))
}

fn Staffing.becomes_last(self, tie: Tie, name: Name, company: Name, queue: Queue) -> Bool {
  claim result == becomes_last(@ledger, tie, name, company, queue, @now)

  pool = @pools[company]
  pool.has_packet_in(queue)
    and pool.eligible.has(name)
    and not tie.bars(@ledger, name, company)
    and pool.eligible.all(other => other == name or tie.bars(@ledger, other, company))
}

fn Staffing.may_still_take(self, tie: Tie, name: Name, company: Str, queue: Queue) -> Bool {
  claim result == may_still_take(@ledger, tie, name, company, queue, @now)

  @is_eligible(name, company)
    and not tie.bars(@ledger, name, company)
    and @ledger.rivals[company].all(rival => not @becomes_last(tie, name, rival, queue))
}

fn Staffing.loses_last_taker(self, tie: Tie, company: Str, queue: Queue) -> Bool {
  claim result == loses_last_taker(@ledger, tie, company, queue, @now)

  for name, _ in @ledger.analysts {
    if @may_still_take(tie, name, company, queue) { return false }
  }

  @reviewer_count(company) > 0 and not @is_stuck(company, queue)
}

fn Staffing.gains_a_gap(self, tie: Tie, company: Name) -> Bool {
  claim result == gains_a_gap(@ledger, tie, company, @now)

  (@pools[company].has_waiting and @loses_last_taker(tie, company, :as_it_is))
    or (@pools[company].has_barred_holder and @loses_last_taker(tie, company, :once_returned))
}

// A tie can only affect the rivals, who lose a reviewer, and their own rivals, whose reviewers may
// then be needed.
fn Staffing.within_reach(self, company: Str) -> Set<Name> {
  claim @ledger.rivals.get(company) is some(rivals) and every rival in rivals {
    result.has(rival) and @ledger.rivals.get(rival) is some(further) and result.has_all(further)
  }

  rivals = @ledger.rivals[company]
  var near = copy rivals
  for rival in rivals { near.add_all(@ledger.rivals[rival]) }
  near
}

// A company keeps its takers if the tie bars nobody from it, or from any of its rivals.
proof fn keeps_distant_taker(ledger: Ledger, tie: Tie, company: Name, queue: Queue, now: Moment) {
  require ledger.rivals.get(company) is some(rivals)
    and not ledger.are_rivals(tie.company, company)
    and every rival in rivals { not ledger.are_rivals(tie.company, rival) }
  claim not loses_last_taker(ledger, tie, company, queue, now)
}

fn Staffing.is_harmless(self, tie: Tie) -> Bool {
  claim result == is_harmless(@ledger, tie, @now)

  near = @within_reach(tie.company)
  prove every company, _ in @ledger.rivals {
    if not near.has(company) { not gains_a_gap(@ledger, tie, company, @now) }
  } by {
    keeps_distant_taker(@ledger, tie, company, :as_it_is, @now)
    keeps_distant_taker(@ledger, tie, company, :once_returned, @now)
  }

  @is_eligible(tie.analyst, tie.company)
    and not @is_needed_by_rival(tie.analyst, tie.company, :as_it_is)
    and not near.any(company => @gains_a_gap(tie, company))
}

// An exposure that bars its analyst from `rival`. It's a conflict if she's tied to that one too.
pub data Affected { entry: Exposure, rival: Name, is_conflict: Bool }

// Returns the binding claims and disclosures on either of two rivals, in the order recorded.
pub fn Staffing.affected_claims(self, first: Name, second: Name) -> List<Affected> {
  claim result.map(found => found.entry) == @ledger.history.filter(entry => {
    (entry.company == first or entry.company == second) and still_binds(@ledger, entry, @now)
  })

  claim every found in result {
    found.rival == (if found.entry.company == first { second } else { first })
      and found.is_conflict == is_tied(@ledger, found.entry.analyst, found.rival, @now)
  }

  var affected = List<Affected>()
  for entry in @ledger.history {
    if (entry.company == first or entry.company == second) and @ledger.is_binding(entry, @now) {
      rival = if entry.company == first { second } else { first }
      affected.push(Affected { entry, rival, is_conflict: @pools[rival].tied.has(entry.analyst) })
    }
  }

  affected
}

// What it would cost to give the analyst a company's packet. The fields are compared in order, and
// less is better.
data Cost {
  strands_a_packet: Bool,
  makes_a_new_tie: Bool,
  someone_tied_could_do_it: Bool,
  costs_a_rival_a_reviewer: Bool,

  // The fewest reviewers that such a rival would have left, or 0 if there's no such rival. It's
  // negated because more of them is better.
  scarcity: Int,
}

Cost is Ordered

// Another analyst is tied to the company, and is eligible for it.
spec fn is_covered(ledger: Ledger, name: Str, company: Str, now: Moment) -> Bool {
  any other, _ in ledger.analysts {
    other != name
      and is_tied(ledger, other, company, now)
      and is_eligible(ledger, other, company, now)
  }
}

// Her taking `second` would leave some waiting rival fewer reviewers than `first` would leave any.
spec fn leaves_more(ledger: Ledger, name: Str, first: Str, second: Str, now: Moment) -> Bool {
  ledger.rivals.get(first) is some(of_first)
    and ledger.rivals.get(second) is some(of_second)
    and any scarce in of_second {
      is_wanted(ledger, name, scarce, now) and every rival in of_first {
        not is_wanted(ledger, name, rival, now)
          or head_count(ledger, rival, now) > head_count(ledger, scarce, now)
      }
    }
}

// Steps 2 to 4 of README.md's order, between two companies that she's eligible for.
spec fn is_preferred(ledger: Ledger, name: Str, first: Str, second: Str, now: Moment) -> Bool {
  opaque
  if may_take(ledger, name, first, now) != may_take(ledger, name, second, now) {
    may_take(ledger, name, first, now)
  } else if is_tied(ledger, name, first, now) != is_tied(ledger, name, second, now) {
    is_tied(ledger, name, first, now)
  } else if is_covered(ledger, name, first, now) != is_covered(ledger, name, second, now) {
    is_covered(ledger, name, second, now)
  } else {
    leaves_more(ledger, name, first, second, now)
  }
}

spec fn is_cost(cost: Cost, ledger: Ledger, name: Str, company: Str, now: Moment) -> Bool {
  opaque
  cost.strands_a_packet == is_needed_by_rival(ledger, name, company, now)
    and cost.makes_a_new_tie != is_tied(ledger, name, company, now)
    and cost.someone_tied_could_do_it == is_covered(ledger, name, company, now)
    and cost.scarcity >= -Int.max_value()
    and (cost.costs_a_rival_a_reviewer or cost.scarcity == 0)
    and is_fewest_left(
      if cost.costs_a_rival_a_reviewer { -cost.scarcity } else { none },
      ledger,
      name,
      company,
      now,
    )
}

proof fn cheaper_is_preferred(
  ledger: Ledger,
  name: Name,
  first: Name,
  second: Name,
  a: Cost,
  b: Cost,
  now: Moment,
) {
  require is_eligible(ledger, name, first, now) and is_eligible(ledger, name, second, now)
  require is_cost(a, ledger, name, first, now) and is_cost(b, ledger, name, second, now)
  claim (a < b) == is_preferred(ledger, name, first, second, now)
}

fn Staffing.has_other_tied(self, analyst: Name, company: Str) -> Bool {
  claim result == is_covered(@ledger, analyst, company, @now)

  pool = @pools[company]
  pool.tied.any(other => other != analyst and pool.eligible.has(other))
}

fn Staffing.cost(self, analyst: Name, company: Str) -> Cost {
  claim is_cost(result, @ledger, analyst, company, @now)

  fewest = @fewest_left(analyst, company)
  Cost {
    strands_a_packet: @is_needed_by_rival(analyst, company, :as_it_is),
    makes_a_new_tie: not @pools[company].tied.has(analyst),
    someone_tied_could_do_it: @has_other_tied(analyst, company),
    costs_a_rival_a_reviewer: fewest is not none,
    scarcity: -(fewest else 0),
  }
}

spec fn is_on_offer(ledger: Ledger, name: Str, packet: Packet, now: Moment) -> Bool {
  packet.stage is :waiting and is_eligible(ledger, name, packet.company, now)
}

data Offer { packet: Name, company: Name, cost: Cost }

spec fn is_sound(offer: Offer, ledger: Ledger, name: Str, now: Moment) -> Bool {
  ledger.packets.get(offer.packet) is some(packet)
    and packet.company == offer.company
    and is_on_offer(ledger, name, packet, now)
    and is_cost(offer.cost, ledger, name, offer.company, now)
}

// Returns the oldest waiting packet of each company that the analyst is eligible for, oldest first.
fn Staffing.offers(self, analyst: Name) -> List<Offer> {
  claim every offer in result { is_sound(offer, @ledger, analyst, @now) }
  claim every _, packet in @ledger.packets {
    if is_on_offer(@ledger, analyst, packet, @now) {
      any offer in result { offer.company == packet.company }
    }
  }

  var seen = Set<Name>(), offers = List<Offer>()
  for name, packet in @ledger.packets {
    invariant every offer in offers { is_sound(offer, @ledger, analyst, @now) }
    invariant every done, other in @ledger.packets {
      _rest.has(done) or other.stage is not :waiting or seen.has(other.company)
    }

    invariant every company in seen {
      if is_eligible(@ledger, analyst, company, @now) {
        any offer in offers { offer.company == company }
      }
    }

    company = packet.company
    if packet.stage is :waiting and seen.add(company) and @is_eligible(analyst, company) {
      offers.push(Offer { packet: name, company, cost: @cost(analyst, company) })
    }
  }

  offers
}

// The first company's packet comes before the second's in README.md's order, short of their age.
spec fn comes_first(ledger: Ledger, name: Name, first: Name, second: Name, now: Moment) -> Bool {
  is_first_harmless = is_harmless(ledger, Tie { analyst: name, company: first }, now)
  if is_first_harmless != is_harmless(ledger, Tie { analyst: name, company: second }, now) {
    is_first_harmless
  } else {
    is_preferred(ledger, name, first, second, now)
  }
}

// Returns the cheapest harmless packet, or else the cheapest that the analyst is eligible for, and
// the oldest of equals. If every one would strand another, it still returns one, so that the
// ledger's refusal says why.
pub fn Staffing.best_packet(self, analyst: Name) -> Name {
  claim succeeds == any _, packet in @ledger.packets { is_on_offer(@ledger, analyst, packet, @now) }
  claim if succeeds {
    @ledger.packets.get(result) is some(chosen)
      and is_on_offer(@ledger, analyst, chosen, @now)
      and every _, other in @ledger.packets {
        if is_on_offer(@ledger, analyst, other, @now) {
          not comes_first(@ledger, analyst, other.company, chosen.company, @now)
        }
      }
  }

  @ledger.check_active(analyst)

  // Looking for harm is slow, so it's not part of the cost. Usually the first offer passes.
  offers = @offers(analyst).sorted_by(offer => offer.cost)
  best = offers.first_where(offer => @is_harmless(Tie { analyst, company: offer.company }))
    else offers.first()
    else fail Refusal.nothing_to_claim(analyst)
  prove every offer in offers {
    not comes_first(@ledger, analyst, offer.company, best.company, @now)
  } by {
    cheaper_is_preferred(@ledger, analyst, offer.company, best.company, offer.cost, best.cost, @now)
  }

  best.packet
}
