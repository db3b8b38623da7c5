// All that the desk remembers, and the rules for changing it. Nothing here uses a port.
import json { Json }
import time
import ./names { Name }
import ./refusals { Refusal }

pub type Period = time.Seconds where it > 0s, "has to be longer than 0s"
pub type UserId = Int where 0 <= it < 0xffff_ffff

// `uid` is her Linux account. Without one, only the officer can act for her.
pub data Analyst { uid: UserId? }

pub type Stage = waiting
pub data Packet { company: Name, stage: Stage }

pub type Ledger {
  pub readonly period: Period,
  pub readonly rivals: Map<Name, Set<Name>>,  // Every company has an entry.
  pub readonly analysts: Map<Name, Analyst>,
  pub readonly packets: Map<Name, Packet>,  // oldest first
}
  // A rivalry goes both ways, and no company is its own rival.
  claim every company, others in @rivals {
    every other in others {
      other != company and @rivals.get(other) is some(back) and back.has(company)
    }
  }

pub Ledger is Json { is_saved = true }

pub fn Ledger.new(period: Period) -> Ledger {
  Ledger { period, rivals: Map(), analysts: Map(), packets: Map() }
}

pub fn Ledger.are_rivals(self, company: Str, other: Str) -> Bool {
  @rivals.get(company) is some(others) and others.has(other)
}

pub fn Ledger.analyst_with_uid(self, uid: Int) -> Name? {
  for name, analyst in @analysts {
    if analyst.uid is some(own) and own == uid { return name }
  }

  none
}

// Companies have to be added first, so that a misspelled one can't slip past a rivalry.
pub fn Ledger.add_company(edit self, company: Name) {
  if @rivals.has(company) { fail Refusal.company_exists(company) }
  @rivals[company] = Set()
}

// Declaring a rivalry again changes nothing.
pub fn Ledger.declare_rivals(edit self, first: Name, second: Name) {
  claim if succeeds { @are_rivals(first, second) and @are_rivals(second, first) }

  if first == second { fail Refusal.own_rival(first) }
  var of_first = copy @rivals.get(first) else fail Refusal.unknown_company(first)
  var of_second = copy @rivals.get(second) else fail Refusal.unknown_company(second)
  _ = of_first.add(second)
  _ = of_second.add(first)
  @rivals[first] = of_first
  @rivals[second] = of_second
}

// An account belongs to one analyst for good, so nobody can shed her history by taking a new name.
pub fn Ledger.enroll(edit self, name: Name, uid: UserId?) {
  if @analysts.has(name) { fail Refusal.analyst_exists(name) }
  if uid is some(id) and @analyst_with_uid(id) is some(owner) {
    fail Refusal.account_taken(id, owner)
  }

  @analysts[name] = Analyst { uid }
}

pub fn Ledger.add_packet(edit self, name: Name, company: Name) {
  if @packets.has(name) { fail Refusal.packet_exists(name) }
  if not @rivals.has(company) { fail Refusal.unknown_company(company) }
  @packets[name] = Packet { company, stage: :waiting }
}
