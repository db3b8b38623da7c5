// The reasons that the desk turns a request down. A refusal changes nothing.
import time

pub type Refusal =
  | unknown_company(Text)
  | company_exists(Text)
  | own_rival(Text)
  | unknown_analyst(Text)
  | unknown_account(uid: Int)
  | analyst_exists(Text)
  | account_taken(uid: Int, analyst: Text)
  | other_account(Text)
  | retired(Text)
  | still_holding(analyst: Text, packet: Text)
  | unknown_packet(Text)
  | packet_exists(Text)
  | not_waiting(Text)
  | not_holder(analyst: Text, packet: Text)
  // `until` is none while she still holds the packet that she has seen.
  | barred(analyst: Text, company: Text, seen: Text, until: Moment?)
  // The same, by a disclosure. `seen` is its company, and `until` is none while it's ongoing.
  | barred_outside(analyst: Text, company: Text, seen: Text, until: Moment?)
  | last_reviewer(analyst: Text, packet: Text)
  | nothing_to_claim(Text)
  | future_day(time.Date)
  | no_access(analyst: Text, company: Text)

pub fn Refusal.message(self) -> Text {
  match self {
    :unknown_company(company) => "there is no company named {company}"
    :company_exists(company) => "there is already a company named {company}"
    :own_rival(company) => "{company} can't be its own rival"
    :unknown_analyst(analyst) => "there is no analyst named {analyst}"
    :unknown_account(uid) => "no analyst has user ID {uid}"
    :analyst_exists(analyst) => "{analyst} is already enrolled"
    :account_taken(uid, analyst) => "user ID {uid} belongs to {analyst}"
    :other_account(analyst) => "{analyst}'s account can't be changed"
    :retired(analyst) => "{analyst} has retired"
    :still_holding(analyst, packet) => "{analyst} still holds {packet}"
    :packet_exists(packet) => "there is already a packet named {packet}"
    :unknown_packet(packet) => "there is no packet named {packet}"
    :not_waiting(packet) => "{packet} isn't waiting for a reviewer"
    :not_holder(analyst, packet) => "{analyst} doesn't hold {packet}"
    :barred(analyst, company, seen, none) =>
      "{analyst} is barred from {company} while holding {seen}"
    :barred(analyst, company, seen, some(until)) =>
      "{analyst} is barred from {company} until {until}, having seen {seen}"
    :barred_outside(analyst, company, seen, none) =>
      "{analyst} is barred from {company} while having access to {seen} outside the desk"
    :barred_outside(analyst, company, seen, some(until)) =>
      "{analyst} is barred from {company} until {until}, having seen {seen} outside the desk"
    :last_reviewer(analyst, packet) => "{analyst} is the last eligible reviewer for {packet}"
    :nothing_to_claim(analyst) => "no packet that {analyst} may review is waiting"
    :future_day(day) => "{day} is after today, in UTC"
    :no_access(analyst, company) => "{analyst} has no ongoing disclosure on {company}"
  }
}
