// All that the desk remembers, and the rules for changing it. Nothing here uses a port.
import json { Json }
import time
import ./names { Name }
import ./refusals { Refusal }

pub type Period = time.Seconds where it > 0s
pub type UserId = Int where 0 <= it < 0xffff_ffff

// `uid` is her Linux account. Without one, only the officer can act for her.
pub data Analyst { uid: UserId?, is_retired: Bool }

// A packet that's held has the position of its claim in the history.
pub type Stage = waiting | held(Size) | finished | withdrawn
pub data Packet { company: Name, stage: Stage }

// One analyst's exposure to one company, by a claim on a packet or, with no packet, by a
// disclosure. `closed` is when she returned or finished the packet, or her access outside the desk
// ended. The two share one list so that every rule about ties covers both.
pub data Exposure {
  analyst: Name,
  packet: Name?,
  company: Name,
  opened: Moment,
  closed: Moment?,
  last_seen: time.Date? = none,  // Only a dated disclosure has one.
}

pub fn Exposure.is_disclosure(self) -> Bool { @packet is none }

// Starts the barred period. If the clock has been set back, that still isn't before it was opened.
fn Exposure.close(edit self, now: Moment) { @closed = max(now, @opened) }

pub type Outcome = returned | finished

pub type Ledger {
  pub readonly period: Period,
  pub readonly rivals: Map<Name, Set<Name>>,  // Every company has an entry: see `has_company`.
  pub readonly analysts: Map<Name, Analyst>,
  pub readonly packets: Map<Name, Packet>,  // oldest first
  pub readonly history: List<Exposure>,     // in the order recorded
}
  // A rivalry goes both ways, and no company is its own rival.
  claim every company, others in @rivals {
    every other in others {
      other != company and @rivals.get(other) is some(back) and back.has(company)
    }
  }
  claim every _, packet in @packets { is_company(@rivals, packet.company) }
  // A claim names its packet's company, unless it has ended and the packet has been refiled. It
  // stays open only while it's the packet's one holder.
  claim every at, entry in @history {
    if entry.packet is some(name) {
      @packets.get(name) is some(packet)
        and (packet.company == entry.company
          or (entry.closed is not none and is_company(@rivals, entry.company)))
        and (entry.closed is none) == (packet.stage == :held(at))
    } else {
      is_company(@rivals, entry.company)
    }
  }
  // A dated disclosure lasts for the whole of its day.
  claim every entry in @history {
    if entry.last_seen is some(day) {
      entry.packet is none
        and entry.opened == day.start_of_day()
        and entry.closed == entry.opened + 24h
    }
  }
  claim every name, packet in @packets {
    if packet.stage is :held(at) { at < @history.size and @history[at].packet == name }
  }
  claim every method { follows_the_rules(old self, self) }
  claim every method except [refile] { keeps_companies(old self, self) }

spec fn is_company(rivals: Map<Name, Set<Name>>, name: Str) -> Bool { rivals.has(name) }

pub spec fn follows_the_rules(before: Ledger, after: Ledger) -> Bool {
  forgets_nothing(before, after)
    and keeps_rivals_apart(before, after)
    and strands_nothing(before, after)
}

// Nothing is removed or rewritten that says who has seen whose papers. An open claim or disclosure
// may be closed, but not backdated.
spec fn forgets_nothing(before: Ledger, after: Ledger) -> Bool {
  after.period == before.period
    and after.history.size >= before.history.size
    and (every at, was in before.history { continues(was, after.history[at]) })
    and (every company, others in before.rivals {
      every other in others { after.rivals.get(company) is some(kept) and kept.has(other) }
    })
    and keeps_accounts(before, after)
    and shares_no_account(before, after)
    and keeps_packets(before, after)
    and (counts_every_claim(after) or not counts_every_claim(before))
}

// History goes by an analyst's name, so an account that moved to another name would shed it.
spec fn keeps_accounts(before: Ledger, after: Ledger) -> Bool {
  every name, was in before.analysts {
    after.analysts.get(name) is some(now) and (was.uid is none or now.uid == was.uid)
  }
}

// Nor is an account given to a second name, under which its owner would have no history.
spec fn shares_no_account(before: Ledger, after: Ledger) -> Bool {
  every name, analyst in after.analysts {
    if analyst.uid is some(uid) and not has_account(before, name, uid) {
      every other, _ in after.analysts { other == name or not has_account(after, other, uid) }
    }
  }
}

// Papers are stored by their packet's name, so that name has to go on meaning the same company,
// unless it's refiled while it waits.
spec fn keeps_packets(before: Ledger, after: Ledger) -> Bool {
  every name, was in before.packets {
    after.packets.get(name) is some(now)
      and (now.company == was.company or (was.stage is :waiting and now.stage is :waiting))
      and (was.stage is :waiting | :held(_) or now.stage == was.stage)
  }
}

spec fn keeps_companies(before: Ledger, after: Ledger) -> Bool {
  every name, was in before.packets {
    after.packets.get(name) is some(now) and now.company == was.company
  }
}

// Each claim is on record, with its own dates, under the company that its packet has now. This
// isn't one of the type's claims, since those are tested on every read, and it would be slow.
spec fn counts_every_claim(ledger: Ledger) -> Bool {
  every entry in ledger.history {
    if entry.packet is some(name) and ledger.packets.get(name) is some(packet) {
      ledger.history.has(Exposure { ..entry, company: packet.company })
    }
  }
}

// It's a copy of a claim that had ended, for the company that its packet has just been refiled
// under.
spec fn is_carried_over(before: Ledger, after: Ledger, entry: Exposure) -> Bool {
  entry.closed is not none
    and entry.packet is some(name)
    and before.packets.get(name)?.company != entry.company
    and after.packets.get(name)?.company == entry.company
    and any was in before.history { entry == Exposure { ..was, company: entry.company } }
}

// For an entry that the change added.
spec fn is_new_claim(before: Ledger, after: Ledger, entry: Exposure) -> Bool {
  entry.packet is not none and not is_carried_over(before, after, entry)
}

spec fn continues(was: Exposure, now: Exposure) -> Bool {
  now == was
    or (was.closed is none
      and now.closed is some(closed)
      and closed >= was.opened
      and now == Exposure { ..was, closed })
}

// Each new claim comes a whole period after the end of its analyst's last exposure to any rival.
spec fn keeps_rivals_apart(before: Ledger, after: Ledger) -> Bool {
  every at in before.history.size..after.history.size {
    if is_new_claim(before, after, after.history[at]) {
      every earlier in 0..at { is_apart(after, after.history[earlier], after.history[at]) }
    }
  }
}

spec fn is_apart(ledger: Ledger, earlier: Exposure, later: Exposure) -> Bool {
  earlier.analyst != later.analyst
    or not (ledger.rivals.get(earlier.company) is some(others) and others.has(later.company))
    or (earlier.closed is some(closed) and later.opened - closed >= ledger.period)
}

// Each waiting packet that had a reviewer before a new claim still has one after it.
spec fn strands_nothing(before: Ledger, after: Ledger) -> Bool {
  every at in before.history.size..after.history.size {
    every _, packet in after.packets {
      if is_new_claim(before, after, after.history[at])
          and packet.stage is :waiting
          and has_reviewer(before, packet.company, after.history[at].opened) {
        has_reviewer(after, packet.company, after.history[at].opened)
      }
    }
  }
}

// A new claim or ongoing disclosure begins now, and one that's closed doesn't start its barred
// period before now. A dated disclosure's day has begun.
pub spec fn is_dated(before: Ledger, after: Ledger, now: Moment) -> Bool {
  every at, entry in after.history {
    before.history.get(at) == entry
      or (at >= before.history.size and is_carried_over(before, after, entry))
      or if entry.last_seen is none {
        (at < before.history.size or entry.opened == now) and (entry.closed else now) >= now
      } else {
        at >= before.history.size and entry.opened <= now
      }
  }
}

// Only this analyst's claims are added or closed, and nothing that's the officer's to set changes.
pub spec fn acts_only_as(analyst: Str, before: Ledger, after: Ledger) -> Bool {
  identical(after.analysts, before.analysts)
    and identical(after.rivals, before.rivals)
    and keeps_companies(before, after)
    and (every at, entry in after.history {
      (entry.analyst == analyst and entry.packet is not none) or before.history.get(at) == entry
    })
    and (every name, packet in after.packets {
      before.packets.get(name) == packet
        or any entry in after.history { entry.analyst == analyst and entry.packet == name }
    })
}

pub spec fn has_account(ledger: Ledger, name: Str, uid: Int) -> Bool {
  ledger.analysts.get(name) is some(analyst) and analyst.uid is some(own) and own == uid
}

pub spec fn is_eligible(ledger: Ledger, name: Str, company: Str, now: Moment) -> Bool {
  ledger.analysts.get(name) is some(analyst)
    and not analyst.is_retired
    and is_clear_of_rivals(ledger, name, company, now)
}

spec fn is_clear_of_rivals(ledger: Ledger, name: Str, company: Str, now: Moment) -> Bool {
  every entry in ledger.history {
    entry.analyst != name
      or not (ledger.rivals.get(company) is some(others) and others.has(entry.company))
      or (entry.closed is some(closed) and now - closed >= ledger.period)
  }
}

// She holds the packet, and is clear of its company's rivals.
pub spec fn may_read(ledger: Ledger, analyst: Str, name: Str, now: Moment) -> Bool {
  ledger.packets.get(name) is some(packet)
    and is_clear_of_rivals(ledger, analyst, packet.company, now)
    and is_holder(ledger, analyst, name)
}

spec fn is_holder(ledger: Ledger, analyst: Str, name: Str) -> Bool {
  any entry in ledger.history {
    entry.analyst == analyst and entry.packet == name and entry.closed is none
  }
}

pub spec fn has_reviewer(ledger: Ledger, company: Str, now: Moment) -> Bool {
  any name, _ in ledger.analysts { is_eligible(ledger, name, company, now) }
}

pub spec fn is_only_one_eligible(ledger: Ledger, name: Str, company: Str, now: Moment) -> Bool {
  is_eligible(ledger, name, company, now) and every other, _ in ledger.analysts {
    other == name or not is_eligible(ledger, other, company, now)
  }
}

pub spec fn has_waiting(ledger: Ledger, company: Str) -> Bool {
  any _, packet in ledger.packets { packet.stage is :waiting and packet.company == company }
}

// She's the last eligible reviewer of a waiting packet that belongs to one of the company's rivals.
pub spec fn is_needed_by_rival(ledger: Ledger, name: Str, company: Str, now: Moment) -> Bool {
  ledger.rivals.get(company) is some(others) and any rival in others {
    has_waiting(ledger, rival) and is_only_one_eligible(ledger, name, rival, now)
  }
}

// She'd be granted a waiting packet of this company's.
pub spec fn may_take(ledger: Ledger, name: Str, company: Str, now: Moment) -> Bool {
  is_eligible(ledger, name, company, now) and not is_needed_by_rival(ledger, name, company, now)
}

pub Ledger is Json { is_saved = true }

pub fn Ledger.new(period: Period) -> Ledger {
  Ledger { period, rivals: Map(), analysts: Map(), packets: Map(), history: [] }
}

// Whether it has been added, with or without rivals.
pub fn Ledger.has_company(self, company: Str) -> Bool { @rivals.has(company) }

pub fn Ledger.are_rivals(self, company: Str, other: Str) -> Bool {
  @rivals.get(company) is some(others) and others.has(other)
}

// Whether this exposure still ties its analyst to its company, and so bars her from the rivals.
pub fn Ledger.is_binding(self, entry: Exposure, now: Moment) -> Bool {
  closed = entry.closed else return true
  now - closed < @period
}

// Returns the analysts who are eligible for this company's packets.
fn Ledger.reviewers(self, company: Str, now: Moment) -> Set<Name> {
  claim every name: Name { result.has(name) == is_eligible(self, name, company, now) }

  var eligible = Set<Name>()
  for name, analyst in @analysts {
    if not analyst.is_retired { _ = eligible.add(name) }
  }

  for entry in @history {
    if @is_binding(entry, now) and @are_rivals(company, entry.company) {
      _ = eligible.swap_remove(entry.analyst)
    }
  }

  eligible
}

fn Ledger.is_last_reviewer(self, analyst: Name, company: Str, now: Moment) -> Bool {
  claim result == is_only_one_eligible(self, analyst, company, now)

  eligible = @reviewers(company, now)
  eligible.has(analyst) and eligible.all(other => other == analyst)
}

fn Ledger.first_waiting(self, company: Str) -> Name? {
  claim (result is not none) == has_waiting(self, company)

  for name, packet in @packets {
    if packet.stage is :waiting and packet.company == company { return name }
  }

  none
}

// Returns a waiting packet that would have nobody left if the analyst were tied to this company.
fn Ledger.stranded_by(self, analyst: Name, company: Str, now: Moment) -> Name? {
  claim (result is not none) == is_needed_by_rival(self, analyst, company, now)

  for rival in try @rivals.get(company) {
    waiting = @first_waiting(rival) else continue
    if @is_last_reviewer(analyst, rival, now) { return waiting }
  }

  none
}

pub fn Ledger.analyst_with_uid(self, uid: Int) -> Name? {
  claim (result is not none) == any name, _ in @analysts { has_account(self, name, uid) }
  claim if result is some(name) { has_account(self, name, uid) }

  for name, analyst in @analysts {
    if analyst.uid is some(own) and own == uid { return name }
  }

  none
}

// Companies have to be added first, so that a misspelled one can't slip past a rivalry.
fn Ledger.check_company(self, company: Str) {
  if not @has_company(company) { fail Refusal.unknown_company(company) }
}

pub fn Ledger.add_company(edit self, company: Name) {
  if @has_company(company) { fail Refusal.company_exists(company) }
  @rivals[company] = Set()
}

// Declaring a rivalry again changes nothing.
pub fn Ledger.declare_rivals(edit self, first: Name, second: Name) {
  claim if succeeds { @are_rivals(first, second) and @are_rivals(second, first) }

  if first == second { fail Refusal.own_rival(first) }
  @check_company(first)
  @check_company(second)
  _ = @rivals[first].add(second)
  _ = @rivals[second].add(first)
}

// An account belongs to one analyst for good, so nobody can shed her history by taking a new name.
// For the same reason, enrolling a known name is how she comes back, or gets her first account.
pub fn Ledger.enroll(edit self, name: Name, uid: UserId?) {
  if uid is some(id) and @analyst_with_uid(id) is some(owner) and owner != name {
    fail Refusal.account_taken(id, owner)
  }

  known = @analysts.get(name)
  account = known?.uid else uid
  if uid is not none and uid != account { fail Refusal.other_account(name) }
  enrolled = Analyst { uid: account, is_retired: false }
  if known == enrolled { fail Refusal.analyst_exists(name) }
  @analysts[name] = enrolled
}

// Someone who has left mustn't go on counting as a packet's last reviewer.
pub fn Ledger.retire(edit self, name: Name) {
  for entry in @history {
    if entry.analyst == name and entry.closed is none and entry.packet is some(packet) {
      fail Refusal.still_holding(name, packet)
    }
  }

  edit analyst = @analysts.get(name) else fail Refusal.unknown_analyst(name)
  analyst.is_retired = true
}

pub fn Ledger.add_packet(edit self, name: Name, company: Name) {
  if @packets.has(name) { fail Refusal.packet_exists(name) }
  @check_company(company)
  @packets[name] = Packet { company, stage: :waiting }
}

// Takes a waiting packet out of the queue for good.
pub fn Ledger.withdraw(edit self, name: Name) {
  edit packet = @packets.get(name) else fail Refusal.unknown_packet(name)
  if packet.stage is not :waiting { fail Refusal.not_waiting(name) }
  packet.stage = :withdrawn
}

// Says whose papers a waiting packet really holds. Whoever has held it saw that company's papers,
// so her claim is recorded again under that company. The first record stays, or a refiling that was
// itself a mistake would lift a bar.
pub fn Ledger.refile(edit self, name: Name, company: Name) {
  claim succeeds
    == ((old @packets).get(name) is some(was)
      and was.stage is :waiting
      and is_company(old @rivals, company))

  claim if fails or (old @packets).get(name)?.company == company { identical(self, old self) }
  claim if succeeds { @packets.get(name) == Packet { company, stage: :waiting } }

  // Every packet keeps its name and its place, and all that's added is copies of this one's claims.
  claim @packets.keys() == (old @packets).keys()
  claim every other, was in old @packets { other == name or @packets.get(other) == was }
  claim identical(self, Ledger { ..old self, packets: @packets, history: @history })
  claim every at, entry in @history {
    (old @history).get(at) == entry
      or (entry.packet == name and is_carried_over(old self, self, entry))
  }

  // It lifts nobody's bar.
  claim every analyst: Name, other: Name, then: Moment {
    if is_eligible(self, analyst, other, then) { is_eligible(old self, analyst, other, then) }
  }

  // Nobody who has held it is eligible for a new rival until a period after she returned it.
  claim if succeeds and (old @packets).get(name)?.company != company {
    every entry in old @history {
      every rival: Name, then: Moment {
        if entry.packet == name
            and @are_rivals(rival, company)
            and is_eligible(self, entry.analyst, rival, then) {
          entry.closed is some(closed) and then - closed >= @period
        }
      }
    }
  }

  packet = @packets.get(name) else fail Refusal.unknown_packet(name)
  if packet.stage is not :waiting { fail Refusal.not_waiting(name) }
  @check_company(company)
  if packet.company == company { return }

  @history.append(missing_copies(@history.filter(entry => entry.packet == name), company))
  @packets[name] = Packet { company, stage: :waiting }
}

// Returns a copy under this company of each claim that doesn't have one among them yet.
fn missing_copies(claims: [Exposure], company: Name) -> List<Exposure> {
  claim every made in result {
    any entry in claims { made == Exposure { ..entry, company } }
  }

  claim every entry in claims {
    claims.has(Exposure { ..entry, company }) or result.has(Exposure { ..entry, company })
  }

  var recorded = Set.of(claims), copies = List<Exposure>()
  for entry in claims {
    invariant every known in recorded { claims.has(known) or copies.has(known) }

    refiled = Exposure { ..entry, company }
    if recorded.add(refiled) { copies.push(refiled) }
  }

  copies
}

pub fn Ledger.check_active(self, name: Str) {
  analyst = @analysts.get(name) else fail Refusal.unknown_analyst(name)
  if analyst.is_retired { fail Refusal.retired(name) }
}

fn Ledger.check_not_barred(self, analyst: Str, company: Str, now: Moment) {
  claim succeeds == is_clear_of_rivals(self, analyst, company, now)

  bars = @history.filter(entry => {
    entry.analyst == analyst and @is_binding(entry, now) and @are_rivals(company, entry.company)
  })

  longest = bars.max_by(entry => (entry.closed is none, entry.closed else entry.opened)) else return
  until = longest.closed.map(closed => closed + @period)
  seen = longest.packet else fail Refusal.barred_outside(analyst, company, longest.company, until)
  fail Refusal.barred(analyst, company, seen, until)
}

// Gives a waiting packet to the analyst, and adds that to her history for good.
pub fn Ledger.claim_packet(edit self, analyst: Name, name: Name, now: Moment) {
  claim succeeds
    == ((old @packets).get(name) is some(packet)
      and packet.stage is :waiting
      and may_take(old self, analyst, packet.company, now))

  claim if fails { identical(self, old self) }
  claim if succeeds {
    (old @packets).get(name) is some(packet)
      and @history
        == old @history
          + [Exposure { analyst, packet: name, company: packet.company, opened: now, closed: none }]
  }

  @check_active(analyst)
  packet = @packets.get(name) else fail Refusal.unknown_packet(name)
  if packet.stage is not :waiting { fail Refusal.not_waiting(name) }
  company = packet.company
  @check_not_barred(analyst, company, now)
  if @stranded_by(analyst, company, now) is some(other) {
    fail Refusal.last_reviewer(analyst, other)
  }

  @packets[name] = Packet { company, stage: :held(@history.size) }
  @history.push(Exposure { analyst, packet: name, company, opened: now, closed: none })
  prove every _, other in @packets {
    if other.stage is :waiting and has_reviewer(old self, other.company, now) {
      has_reviewer(self, other.company, now)
    }
  } by {
    prove has_waiting(old self, other.company) or other.stage is not :waiting
    keeps_a_reviewer(old self, self, @history[@history.size - 1], other.company, now)
  }
}

// A new claim costs only its own analyst her eligibility, and only for its company's rivals.
proof fn keeps_a_reviewer(
  before: Ledger,
  after: Ledger,
  added: Exposure,
  company: Name,
  now: Moment,
) {
  require identical(after.analysts, before.analysts) and identical(after.rivals, before.rivals)
  require after.period == before.period and after.history == before.history + [added]
  require not is_needed_by_rival(before, added.analyst, added.company, now)
  claim if has_waiting(before, company) and has_reviewer(before, company, now) {
    has_reviewer(after, company, now)
  }

  prove every name, _ in before.analysts {
    if is_eligible(before, name, company, now)
        and (name != added.analyst or not before.are_rivals(added.company, company)) {
      is_eligible(after, name, company, now)
    }
  }
}

// Returns the position in the history of the analyst's open claim on this packet.
fn Ledger.find_open_claim(self, analyst: Str, name: Str) -> Size {
  packet = @packets.get(name) else fail Refusal.unknown_packet(name)
  if packet.stage is :held(at) and @history[at].analyst == analyst { return at }
  fail Refusal.not_holder(analyst, name)
}

// Refuses unless the analyst holds the packet, and nothing has barred her from it since.
pub fn Ledger.check_may_read(self, analyst: Str, name: Str, now: Moment) {
  claim succeeds == may_read(self, analyst, name, now)

  at = @find_open_claim(analyst, name)
  @check_not_barred(analyst, @history[at].company, now)
}

// Ends a claim, which starts its barred period. A packet that's returned waits for a reviewer
// again.
pub fn Ledger.close_claim(edit self, analyst: Name, name: Name, outcome: Outcome, now: Moment) {
  claim if fails { identical(self, old self) }
  claim succeeds == match outcome {
    :returned => is_holder(old self, analyst, name)
    :finished => may_read(old self, analyst, name, now)
  }

  claim if succeeds {
    @packets.get(name) is some(packet)
      and packet.stage == if outcome is :returned { Stage.waiting } else { Stage.finished }
  }

  claim if succeeds {
    any at, was in old @history {
      was.analyst == analyst
        and was.packet == name
        and was.closed is none
        and @history[at].closed is some(closed)
        and closed >= now
    }
  }

  if outcome is :finished { @check_may_read(analyst, name, now) }
  at = @find_open_claim(analyst, name)
  stage: Stage = match outcome {
    :returned => :waiting
    :finished => :finished
  }

  @packets[name] = Packet { company: @history[at].company, stage }
  @history[at].close(now)
}

// It's her disclosure for this day or, with no day, one that's still ongoing.
pub spec fn is_disclosure_of(entry: Exposure, analyst: Str, company: Str, day: time.Date?) -> Bool {
  entry.packet is none
    and entry.analyst == analyst
    and entry.company == company
    and entry.last_seen == day
    and (entry.closed is none) == (day is none)
}

fn Ledger.check_known(self, analyst: Str, company: Str) {
  if not @analysts.has(analyst) { fail Refusal.unknown_analyst(analyst) }
  @check_company(company)
}

// Records that the analyst has seen the company's papers outside the desk, or with no day, that she
// still can. It's a fact, so no bar or shortage refuses it. Returns the disclosure, which for a
// repeat is the one that was already there.
pub fn Ledger.disclose(
  edit self,
  analyst: Name,
  company: Name,
  last_seen: time.Date?,
  now: Moment,
) -> Exposure {
  claim succeeds
    == ((old @analysts).has(analyst)
      and is_company(old @rivals, company)
      and not (last_seen is some(day) and day.start_of_day() > now))

  claim identical(self, Ledger { ..old self, history: @history })
  claim if fails { @history == old @history }
  claim if succeeds {
    is_disclosure_of(result, analyst, company, last_seen) and @history.has(result)
  }

  claim if succeeds {
    is_repeat = any entry in old @history { is_disclosure_of(entry, analyst, company, last_seen) }
    @history == if is_repeat { old @history } else { old @history + [result] }
  }

  // However it's recorded, she isn't eligible for a rival until a period after she last saw it.
  claim if succeeds {
    every rival: Name, then: Moment {
      if @are_rivals(rival, company) and is_eligible(self, analyst, rival, then) {
        last_seen is some(day) and then - (day.start_of_day() + 24h) >= @period
      }
    }
  }

  @check_known(analyst, company)
  if last_seen is some(day) and day.start_of_day() > now { fail Refusal.future_day(day) }
  if @find_disclosure(analyst, company, last_seen) is some(at) { return @history[at] }

  opened = last_seen?.start_of_day() else now
  closed: Moment? = if last_seen is none { none } else { opened + 24h }
  disclosure = Exposure { analyst, packet: none, company, opened, closed, last_seen }
  @history.push(disclosure)
  disclosure
}

// Ends her ongoing disclosure, which starts its barred period.
pub fn Ledger.end_access(edit self, analyst: Name, company: Name, now: Moment) {
  claim succeeds
    == ((old @analysts).has(analyst)
      and any entry in old @history { is_disclosure_of(entry, analyst, company, none) })

  claim if fails { identical(self, old self) }
  claim if succeeds {
    @history.size == (old @history).size and any at, was in old @history {
      is_disclosure_of(was, analyst, company, none)
        and @history[at].closed == max(now, was.opened)
        and every other, entry in old @history { other == at or @history[other] == entry }
    }
  }

  @check_known(analyst, company)
  at = @find_disclosure(analyst, company, none) else fail Refusal.no_access(analyst, company)
  @history[at].close(now)
}

// Returns the position in the history of her disclosure for this day or, with no day, of the one
// that's ongoing.
fn Ledger.find_disclosure(self, analyst: Str, company: Str, last_seen: time.Date?) -> Size? {
  @history.find_where(entry => {
    entry.is_disclosure()
      and entry.analyst == analyst
      and entry.company == company
      and entry.last_seen == last_seen
      and (last_seen is not none or entry.closed is none)
  })
}
