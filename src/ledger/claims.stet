// Claiming a packet, reading its papers, and giving it up.
part of ledger

// Returns the analysts who are eligible for this company's packets.
fn Ledger.reviewers(self, company: Str, now: Moment) -> Set<Name> {
  claim every name: Name { result.has(name) == is_eligible(self, name, company, now) }

  var eligible = Set<Name>()
  for name, analyst in @analysts {
    if not analyst.is_retired { _ = eligible.add(name) }
  }

  for entry in @history {
    if @is_binding(entry, now) and @are_rivals(company, entry.company) {
      _ = eligible.swap_remove(entry.analyst)
    }
  }

  eligible
}

fn Ledger.is_last_reviewer(self, analyst: Name, company: Str, now: Moment) -> Bool {
  claim result == is_only_one_eligible(self, analyst, company, now)

  eligible = @reviewers(company, now)
  eligible.has(analyst) and eligible.all(other => other == analyst)
}

fn Ledger.first_waiting(self, company: Str) -> Name? {
  claim (result is not none) == has_waiting(self, company)

  for name, packet in @packets {
    if packet.stage is :waiting and packet.company == company { return name }
  }

  none
}

// Returns a waiting packet that would have nobody left if the analyst were tied to this company.
fn Ledger.stranded_by(self, analyst: Name, company: Str, now: Moment) -> Name? {
  claim (result is not none) == is_needed_by_rival(self, analyst, company, now)

  for rival in try @rivals.get(company) {
    waiting = @first_waiting(rival) else continue
    if @is_last_reviewer(analyst, rival, now) { return waiting }
  }

  none
}

fn Ledger.check_not_barred(self, analyst: Str, company: Str, now: Moment) {
  claim succeeds == is_clear_of_rivals(self, analyst, company, now)

  bars = @history.filter(entry => {
    entry.analyst == analyst and @is_binding(entry, now) and @are_rivals(company, entry.company)
  })

  longest = bars.max_by(entry => (entry.closed is none, entry.closed else entry.opened)) else return
  until = longest.closed.map(closed => closed + @period)
  seen = longest.packet else fail Refusal.barred_outside(analyst, company, longest.company, until)
  fail Refusal.barred(analyst, company, seen, until)
}

// Gives a waiting packet to the analyst, and adds that to her history for good.
pub fn Ledger.claim_packet(edit self, analyst: Name, name: Name, now: Moment) {
  claim succeeds
    == ((old @packets).get(name) is some(packet)
      and packet.stage is :waiting
      and may_take(old self, analyst, packet.company, now))

  claim if fails { identical(self, old self) }
  claim if succeeds {
    (old @packets).get(name) is some(packet)
      and @history
        == old @history
          + [Exposure { analyst, packet: name, company: packet.company, opened: now, closed: none }]
  }

  @check_active(analyst)
  packet = @packets.get(name) else fail Refusal.unknown_packet(name)
  if packet.stage is not :waiting { fail Refusal.not_waiting(name) }
  company = packet.company
  @check_not_barred(analyst, company, now)
  if @stranded_by(analyst, company, now) is some(other) {
    fail Refusal.last_reviewer(analyst, other)
  }

  @packets[name] = Packet { company, stage: :held(@history.size) }
  @history.push(Exposure { analyst, packet: name, company, opened: now, closed: none })
  prove every _, other in @packets {
    if other.stage is :waiting and has_reviewer(old self, other.company, now) {
      has_reviewer(self, other.company, now)
    }
  } by {
    prove has_waiting(old self, other.company) or other.stage is not :waiting
    keeps_a_reviewer(old self, self, @history[@history.size - 1], other.company, now)
  }
}

// A new claim costs only its own analyst her eligibility, and only for its company's rivals.
proof fn keeps_a_reviewer(
  before: Ledger,
  after: Ledger,
  added: Exposure,
  company: Name,
  now: Moment,
) {
  require identical(after.analysts, before.analysts) and identical(after.rivals, before.rivals)
  require after.period == before.period and after.history == before.history + [added]
  require not is_needed_by_rival(before, added.analyst, added.company, now)
  claim if has_waiting(before, company) and has_reviewer(before, company, now) {
    has_reviewer(after, company, now)
  }

  prove every name, _ in before.analysts {
    if is_eligible(before, name, company, now)
        and (name != added.analyst or not before.are_rivals(added.company, company)) {
      is_eligible(after, name, company, now)
    }
  }
}

// Returns the position in the history of the analyst's open claim on this packet.
fn Ledger.find_open_claim(self, analyst: Str, name: Str) -> Size {
  packet = @packets.get(name) else fail Refusal.unknown_packet(name)
  if packet.stage is :held(at) and @history[at].analyst == analyst { return at }
  fail Refusal.not_holder(analyst, name)
}

// Refuses unless the analyst holds the packet, and nothing has barred her from it since.
pub fn Ledger.check_may_read(self, analyst: Str, name: Str, now: Moment) {
  claim succeeds == may_read(self, analyst, name, now)

  at = @find_open_claim(analyst, name)
  @check_not_barred(analyst, @history[at].company, now)
}

// Ends a claim, which starts its barred period. A packet that's returned waits for a reviewer
// again.
pub fn Ledger.close_claim(edit self, analyst: Name, name: Name, outcome: Outcome, now: Moment) {
  claim if fails { identical(self, old self) }
  claim succeeds == match outcome {
    :returned => is_holder(old self, analyst, name)
    :finished => may_read(old self, analyst, name, now)
  }

  claim if succeeds {
    @packets.get(name) is some(packet)
      and packet.stage == if outcome is :returned { Stage.waiting } else { Stage.finished }
  }

  claim if succeeds {
    any at, was in old @history {
      was.analyst == analyst
        and was.packet == name
        and was.closed is none
        and @history[at].closed is some(closed)
        and closed >= now
    }
  }

  if outcome is :finished { @check_may_read(analyst, name, now) }
  at = @find_open_claim(analyst, name)
  stage: Stage = match outcome {
    :returned => :waiting
    :finished => :finished
  }

  @packets[name] = Packet { company: @history[at].company, stage }
  @history[at].close(now)
}
