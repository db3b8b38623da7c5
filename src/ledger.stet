// All that the desk remembers, and the rules for changing it. Nothing here uses a port.
import json { Json }
import time
import ./names { Name }
import ./refusals { Refusal }

pub type Period = time.Seconds where it > 0s, "has to be longer than 0s"
pub type UserId = Int where 0 <= it < 0xffff_ffff

// `uid` is her Linux account. Without one, only the officer can act for her.
pub data Analyst { uid: UserId? }

// A packet that's held has the position of its claim in the history.
pub type Stage = waiting | held(Size) | finished
pub data Packet { company: Name, stage: Stage }

// One analyst's exposure to one company. `closed` is when she returned or finished the packet.
pub data Claim { analyst: Name, packet: Name, company: Name, opened: Moment, closed: Moment? }

pub type Outcome = returned | finished

pub type Ledger {
  pub readonly period: Period,
  pub readonly rivals: Map<Name, Set<Name>>,  // Every company has an entry.
  pub readonly analysts: Map<Name, Analyst>,
  pub readonly packets: Map<Name, Packet>,  // oldest first
  pub readonly history: List<Claim>,        // oldest first
}
  // A rivalry goes both ways, and no company is its own rival.
  claim every company, others in @rivals {
    every other in others {
      other != company and @rivals.get(other) is some(back) and back.has(company)
    }
  }
  // A claim names its packet's company, and stays open only while it's the packet's one holder.
  claim every at, entry in @history {
    @packets.get(entry.packet) is some(packet)
      and packet.company == entry.company
      and (entry.closed is none) == (packet.stage == :held(at))
  }
  claim every name, packet in @packets {
    if packet.stage is :held(at) { at < @history.size and @history[at].packet == name }
  }
  claim every method {
    forgets_nothing(old self, self) and keeps_rivals_apart(old self, self)
  }

// No claim or rivalry is removed or rewritten. An open claim may be closed, but not backdated.
pub spec fn forgets_nothing(before: Ledger, after: Ledger) -> Bool {
  after.period == before.period
    and after.history.size >= before.history.size
    and (every at, was in before.history { continues(was, after.history[at]) })
    and (every company, others in before.rivals {
      every other in others { after.rivals.get(company) is some(kept) and kept.has(other) }
    })
}

spec fn continues(was: Claim, now: Claim) -> Bool {
  now == was
    or (was.closed is none
      and now.closed is some(closed)
      and closed >= was.opened
      and now == Claim { ..was, closed })
}

// Each new claim comes a whole period after its analyst gave up the last of any rival's packets.
pub spec fn keeps_rivals_apart(before: Ledger, after: Ledger) -> Bool {
  every at in before.history.size..after.history.size {
    every earlier in 0..at { is_apart(after, after.history[earlier], after.history[at]) }
  }
}

spec fn is_apart(ledger: Ledger, earlier: Claim, later: Claim) -> Bool {
  earlier.analyst != later.analyst
    or not (ledger.rivals.get(earlier.company) is some(others) and others.has(later.company))
    or (earlier.closed is some(closed) and later.opened - closed >= ledger.period)
}

pub Ledger is Json { is_saved = true }

pub fn Ledger.new(period: Period) -> Ledger {
  Ledger { period, rivals: Map(), analysts: Map(), packets: Map(), history: [] }
}

pub fn Ledger.are_rivals(self, company: Str, other: Str) -> Bool {
  @rivals.get(company) is some(others) and others.has(other)
}

// Whether this claim still ties its analyst to its company, and so bars her from the rivals.
pub fn Ledger.is_binding(self, entry: Claim, now: Moment) -> Bool {
  closed = entry.closed else return true
  now - closed < @period
}

// Returns the analyst's latest claim that bars her from this company.
pub fn Ledger.bar(self, analyst: Str, company: Str, now: Moment) -> read Claim? {
  @history.last_where(entry => {
    entry.analyst == analyst and @is_binding(entry, now) and @are_rivals(company, entry.company)
  })
}

pub fn Ledger.analyst_with_uid(self, uid: Int) -> Name? {
  for name, analyst in @analysts {
    if analyst.uid is some(own) and own == uid { return name }
  }

  none
}

// Companies have to be added first, so that a misspelled one can't slip past a rivalry.
pub fn Ledger.add_company(edit self, company: Name) {
  if @rivals.has(company) { fail Refusal.company_exists(company) }
  @rivals[company] = Set()
}

// Declaring a rivalry again changes nothing.
pub fn Ledger.declare_rivals(edit self, first: Name, second: Name) {
  claim if succeeds { @are_rivals(first, second) and @are_rivals(second, first) }

  if first == second { fail Refusal.own_rival(first) }
  var of_first = copy @rivals.get(first) else fail Refusal.unknown_company(first)
  var of_second = copy @rivals.get(second) else fail Refusal.unknown_company(second)
  _ = of_first.add(second)
  _ = of_second.add(first)
  @rivals[first] = of_first
  @rivals[second] = of_second
}

// An account belongs to one analyst for good, so nobody can shed her history by taking a new name.
pub fn Ledger.enroll(edit self, name: Name, uid: UserId?) {
  if @analysts.has(name) { fail Refusal.analyst_exists(name) }
  if uid is some(id) and @analyst_with_uid(id) is some(owner) {
    fail Refusal.account_taken(id, owner)
  }

  @analysts[name] = Analyst { uid }
}

pub fn Ledger.add_packet(edit self, name: Name, company: Name) {
  if @packets.has(name) { fail Refusal.packet_exists(name) }
  if not @rivals.has(company) { fail Refusal.unknown_company(company) }
  @packets[name] = Packet { company, stage: :waiting }
}

fn Ledger.check_not_barred(self, analyst: Str, company: Str, now: Moment) {
  entry = @bar(analyst, company, now) else return
  until = entry.closed.map(closed => closed + @period)
  fail Refusal.barred(analyst, company, entry.packet, until)
}

// Gives a waiting packet to the analyst, and adds that to her history for good.
pub fn Ledger.claim_packet(edit self, analyst: Name, name: Name, now: Moment) {
  claim if fails { identical(self, old self) }
  claim if succeeds {
    (old @packets).get(name) is some(packet)
      and @history
        == old @history
          + [Claim { analyst, packet: name, company: packet.company, opened: now, closed: none }]
  }

  if not @analysts.has(analyst) { fail Refusal.unknown_analyst(analyst) }
  packet = @packets.get(name) else fail Refusal.unknown_packet(name)
  if packet.stage is not :waiting { fail Refusal.not_waiting(name) }
  company = packet.company
  @check_not_barred(analyst, company, now)

  @packets[name] = Packet { company, stage: :held(@history.size) }
  @history.push(Claim { analyst, packet: name, company, opened: now, closed: none })
}

// Returns the position in the history of the analyst's open claim on this packet.
fn Ledger.find_open_claim(self, analyst: Str, name: Str) -> Size {
  packet = @packets.get(name) else fail Refusal.unknown_packet(name)
  if packet.stage is :held(at) and @history[at].analyst == analyst { return at }
  fail Refusal.not_holder(analyst, name)
}

// Refuses unless the analyst holds the packet, and no rivalry has barred her from it since.
pub fn Ledger.check_may_read(self, analyst: Str, name: Str, now: Moment) {
  claim succeeds == @history.any(entry => {
    entry.analyst == analyst
      and entry.packet == name
      and entry.closed is none
      and @bar(analyst, entry.company, now) is none
  })

  at = @find_open_claim(analyst, name)
  @check_not_barred(analyst, @history[at].company, now)
}

// Ends a claim, which starts its barred period. A packet that's returned waits for a reviewer
// again.
pub fn Ledger.close_claim(edit self, analyst: Name, name: Name, outcome: Outcome, now: Moment) {
  claim if fails { identical(self, old self) }
  claim if succeeds {
    any at, was in old @history {
      was.analyst == analyst
        and was.packet == name
        and was.closed is none
        and @history[at].closed is some(closed)
        and closed >= now
    }
  }

  if outcome is :finished { @check_may_read(analyst, name, now) }
  at = @find_open_claim(analyst, name)
  stage: Stage = match outcome {
    :returned => :waiting
    :finished => :finished
  }

  @packets[name] = Packet { company: @history[at].company, stage }

  // If the clock has been set back, the period still can't start before the claim did.
  @history[at].closed = max(now, @history[at].opened)
}
