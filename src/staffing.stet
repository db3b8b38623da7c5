// Who could review what, and which packet an analyst should take next. This only advises: the
// ledger checks every claim for itself.
import ./ledger { Claim, Ledger, Packet }
import ./names { Name }
import ./refusals { Refusal }

// The people around one company. `tied` have a binding claim on it, and `eligible` may take its
// packets.
data Pool { tied: Set<Name> = Set(), eligible: Set<Name> = Set(), has_waiting: Bool = false }

// The ledger at one moment, indexed so that no question has to go through the history again.
pub type Staffing { ledger: read Ledger, now: Moment, pools: Map<Name, Pool> }

pub fn Staffing.new(ledger: Ledger, now: Moment) -> Staffing {
  var pools = Map<Name, Pool>()
  for company, _ in ledger.rivals { pools[company] = Pool {} }
  for entry in ledger.history {
    if ledger.is_binding(entry, now) { _ = pools[entry.company].tied.add(entry.analyst) }
  }

  for _, packet in ledger.packets {
    if packet.stage is :waiting { pools[packet.company].has_waiting = true }
  }

  for company, rivals in ledger.rivals {
    var barred = Set<Name>()
    for rival in rivals { barred.add_all(pools[rival].tied) }
    for name, analyst in ledger.analysts {
      if not analyst.is_retired and not barred.has(name) { _ = pools[company].eligible.add(name) }
    }
  }

  Staffing { ledger, now, pools }
}

pub fn Staffing.reviewer_count(self, company: Str) -> Int { @pools[company].eligible.size }

pub fn Staffing.is_eligible(self, analyst: Str, company: Str) -> Bool {
  @pools[company].eligible.has(analyst)
}

// The fewest reviewers left for any waiting packet that would lose the analyst if she took on this
// company. It's none if no packet would lose her.
fn Staffing.fewest_left(self, analyst: Str, company: Str) -> Int? {
  var fewest: Int? = none
  for rival in @ledger.rivals[company] {
    pool = @pools[rival]
    if pool.has_waiting and pool.eligible.has(analyst) {
      left = pool.eligible.size - 1
      fewest = min(fewest else left, left)
    }
  }

  fewest
}

// Whether everyone who is eligible for this company is some rival packet's last reviewer.
fn Staffing.is_stuck(self, company: Str) -> Bool {
  eligible = @pools[company].eligible
  not eligible.is_empty() and eligible.all(analyst => @fewest_left(analyst, company) == 0)
}

// Why a packet can't get a reviewer.
pub table Gap | explanation: Str {
  nobody      | "nobody is eligible"
  stuck       | "stuck: everyone eligible is a rival packet's last reviewer"
}

// Whether the packet is waiting, or its holder has been barred from it by a new rivalry.
fn Staffing.needs_someone(self, packet: Packet) -> Bool {
  match packet.stage {
    :waiting => true
    :held(at) => not @is_eligible(@ledger.history[at].analyst, packet.company)
    :finished | :withdrawn => false
  }
}

// Returns the packets that need someone, and that nobody can take on.
pub fn Staffing.gaps(self) -> Map<Name, Gap> {
  stuck = Set.of(@pools.keys().filter(company => @is_stuck(company)))
  var gaps = Map<Name, Gap>()
  for name, packet in @ledger.packets {
    if not @needs_someone(packet) { continue }
    if @reviewer_count(packet.company) == 0 {
      gaps[name] = :nobody
    } else if stuck.has(packet.company) {
      gaps[name] = :stuck
    }
  }

  gaps
}

// A claim that bars its analyst from `rival`. It's a conflict if she's tied to that company too.
pub data Affected { entry: Claim, rival: Name, is_conflict: Bool }

// Returns the binding claims on either of two rivals, oldest first.
pub fn Staffing.affected_claims(self, first: Name, second: Name) -> List<Affected> {
  var affected = List<Affected>()
  for entry in @ledger.history {
    if (entry.company == first or entry.company == second) and @ledger.is_binding(entry, @now) {
      rival = if entry.company == first { second } else { first }
      affected.push(Affected { entry, rival, is_conflict: @pools[rival].tied.has(entry.analyst) })
    }
  }

  affected
}

// What it would cost to give the analyst a company's packet. The fields are compared in order, and
// less is better.
data Cost {
  strands_a_packet: Bool,
  makes_a_new_tie: Bool,
  someone_tied_could_do_it: Bool,
  scarcity: Int,
}

Cost is Ordered

fn Staffing.cost(self, analyst: Str, company: Str) -> Cost {
  pool = @pools[company]
  fewest = @fewest_left(analyst, company)
  Cost {
    strands_a_packet: fewest == 0,
    makes_a_new_tie: not pool.tied.has(analyst),
    someone_tied_could_do_it: pool.tied.any(other => other != analyst and pool.eligible.has(other)),
    scarcity: -(fewest else Int.max_value()),
  }
}

// Returns the cheapest waiting packet that the analyst is eligible for, and the oldest of equals.
// If every one would strand another, it still returns one, so that the ledger's refusal says why.
pub fn Staffing.best_packet(self, analyst: Name) -> Name {
  @ledger.check_active(analyst)
  var seen = Set<Name>(), candidates = List<(Name, Cost)>()
  for name, packet in @ledger.packets {
    if packet.stage is :waiting
        and seen.add(packet.company)
        and @is_eligible(analyst, packet.company) {
      candidates.push((name, @cost(analyst, packet.company)))
    }
  }

  (best, _) = candidates.min_by(((_, cost)) => cost) else fail Refusal.nothing_to_claim(analyst)
  best
}
