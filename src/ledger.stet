// All that the desk remembers, and what it means for who may review what. One part has the rules
// for every change, and the others have the commands that make them. Nothing here uses a port.
import json { Json }
import time
import ./names { Name }
import ./refusals { Refusal }

part ledger/rules, ledger/setup, ledger/claims, ledger/disclosures, ledger/refiling

pub type Period = time.Seconds where it > 0s
pub type UserId = Int where 0 <= it < 0xffff_ffff

// `uid` is her Linux account. Without one, only the officer can act for her.
pub data Analyst { uid: UserId?, is_retired: Bool }

// A packet that's held has the position of its claim in the history.
pub type Stage = waiting | held(Size) | finished | withdrawn
pub data Packet { company: Name, stage: Stage }

// One analyst's exposure to one company, by a claim on a packet or, with no packet, by a
// disclosure. `closed` is when she returned or finished the packet, or her access outside the desk
// ended. The two share one list so that every rule about ties covers both.
pub data Exposure {
  analyst: Name,
  packet: Name?,
  company: Name,
  opened: Moment,
  closed: Moment?,
  last_seen: time.Date? = none,  // Only a dated disclosure has one.
}

pub fn Exposure.is_disclosure(self) -> Bool { @packet is none }

// Starts the barred period. If the clock has been set back, that still isn't before it was opened.
fn Exposure.close(edit self, now: Moment) { @closed = max(now, @opened) }

pub type Outcome = returned | finished

pub type Ledger {
  pub readonly period: Period,
  pub readonly rivals: Map<Name, Set<Name>>,  // Every company has an entry: see `has_company`.
  pub readonly analysts: Map<Name, Analyst>,
  pub readonly packets: Map<Name, Packet>,  // oldest first
  pub readonly history: List<Exposure>,     // in the order recorded
}
  // A rivalry goes both ways, and no company is its own rival.
  claim every company, others in @rivals {
    every other in others {
      other != company and @rivals.get(other) is some(back) and back.has(company)
    }
  }
  claim every _, packet in @packets { is_company(@rivals, packet.company) }
  // A claim names its packet's company, unless it has ended and the packet has been refiled. It
  // stays open only while it's the packet's one holder.
  claim every at, entry in @history {
    if entry.packet is some(name) {
      @packets.get(name) is some(packet)
        and (packet.company == entry.company
          or (entry.closed is not none and is_company(@rivals, entry.company)))
        and (entry.closed is none) == (packet.stage == :held(at))
    } else {
      is_company(@rivals, entry.company)
    }
  }
  // A dated disclosure lasts for the whole of its day.
  claim every entry in @history {
    if entry.last_seen is some(day) {
      entry.packet is none
        and entry.opened == day.start_of_day()
        and entry.closed == entry.opened + 24h
    }
  }
  claim every name, packet in @packets {
    if packet.stage is :held(at) { at < @history.size and @history[at].packet == name }
  }
  claim every method { follows_the_rules(old self, self) }
  claim every method except [refile] { keeps_companies(old self, self) }

spec fn is_company(rivals: Map<Name, Set<Name>>, name: Name) -> Bool { rivals.has(name) }

pub spec fn has_account(ledger: Ledger, name: Str, uid: Int) -> Bool {
  ledger.analysts.get(name) is some(analyst) and analyst.uid is some(own) and own == uid
}

pub spec fn is_eligible(ledger: Ledger, name: Str, company: Str, now: Moment) -> Bool {
  ledger.analysts.get(name) is some(analyst)
    and not analyst.is_retired
    and is_clear_of_rivals(ledger, name, company, now)
}

spec fn is_clear_of_rivals(ledger: Ledger, name: Str, company: Str, now: Moment) -> Bool {
  every entry in ledger.history {
    entry.analyst != name
      or not (ledger.rivals.get(company) is some(others) and others.has(entry.company))
      or (entry.closed is some(closed) and now - closed >= ledger.period)
  }
}

// She holds the packet, and is clear of its company's rivals.
pub spec fn may_read(ledger: Ledger, analyst: Str, name: Str, now: Moment) -> Bool {
  ledger.packets.get(name) is some(packet)
    and is_clear_of_rivals(ledger, analyst, packet.company, now)
    and is_holder(ledger, analyst, name)
}

spec fn is_holder(ledger: Ledger, analyst: Str, name: Str) -> Bool {
  any entry in ledger.history {
    entry.analyst == analyst and entry.packet == name and entry.closed is none
  }
}

pub spec fn has_reviewer(ledger: Ledger, company: Str, now: Moment) -> Bool {
  any name, _ in ledger.analysts { is_eligible(ledger, name, company, now) }
}

pub spec fn is_only_one_eligible(ledger: Ledger, name: Str, company: Str, now: Moment) -> Bool {
  is_eligible(ledger, name, company, now) and every other, _ in ledger.analysts {
    other == name or not is_eligible(ledger, other, company, now)
  }
}

pub spec fn has_waiting(ledger: Ledger, company: Str) -> Bool {
  any _, packet in ledger.packets { packet.stage is :waiting and packet.company == company }
}

// She's the last eligible reviewer of a waiting packet that belongs to one of the company's rivals.
pub spec fn is_needed_by_rival(ledger: Ledger, name: Str, company: Str, now: Moment) -> Bool {
  ledger.rivals.get(company) is some(others) and any rival in others {
    has_waiting(ledger, rival) and is_only_one_eligible(ledger, name, rival, now)
  }
}

// She'd be granted a waiting packet of this company's.
pub spec fn may_take(ledger: Ledger, name: Str, company: Str, now: Moment) -> Bool {
  is_eligible(ledger, name, company, now) and not is_needed_by_rival(ledger, name, company, now)
}

pub Ledger is Json { is_saved = true }

pub fn Ledger.new(period: Period) -> Ledger {
  Ledger { period, rivals: Map(), analysts: Map(), packets: Map(), history: [] }
}

// Whether it has been added, with or without rivals.
pub fn Ledger.has_company(self, company: Str) -> Bool { @rivals.has(company) }

pub fn Ledger.are_rivals(self, company: Str, other: Str) -> Bool {
  @rivals.get(company) is some(others) and others.has(other)
}

// Whether this exposure still ties its analyst to its company, and so bars her from the rivals.
pub fn Ledger.is_binding(self, entry: Exposure, now: Moment) -> Bool {
  closed = entry.closed else return true
  now - closed < @period
}

pub fn Ledger.analyst_with_uid(self, uid: Int) -> Name? {
  claim (result is not none) == any name, _ in @analysts { has_account(self, name, uid) }
  claim if result is some(name) { has_account(self, name, uid) }

  for name, analyst in @analysts {
    if analyst.uid is some(own) and own == uid { return name }
  }

  none
}

// Companies have to be added first, so that a misspelled one can't slip past a rivalry.
fn Ledger.check_company(self, company: Str) {
  if not @has_company(company) { fail Refusal.unknown_company(company) }
}

pub fn Ledger.check_active(self, name: Str) {
  analyst = @analysts.get(name) else fail Refusal.unknown_analyst(name)
  if analyst.is_retired { fail Refusal.retired(name) }
}
