// Compares the ledger and the staffing with a slow model that shares no code with them.
import json
import random
import ./ledger { Ledger, Outcome }
import ./names { Name }
import ./reports
import ./staffing { Gap, Staffing }

const period_days = 3

table Person | id: Name {
  ann        | "ann"
  bob        | "bob"
  cat        | "cat"
  dan        | "dan"
  eve        | "eve"
}

table Firm | id: Name {
  acme     | "acme"
  globex   | "globex"
  initech  | "initech"
  hooli    | "hooli"
  soylent  | "soylent"
  wonka    | "wonka"
}

// Packets are numbered. `back` is the day that the analyst gave this one up.
data Sight { who: Person, packet: Int, back: Int? }

data Model {
  today: Int = 0,
  staff: List<Person> = [],
  rivalries: Set<(Firm, Firm)> = Set(),
  firms: List<Firm> = [],
  ended: Set<Int> = Set(),  // finished or withdrawn
  sights: List<Sight> = [],
}

fn Model.is_recent(self, sight: Sight) -> Bool { @today < (sight.back else @today) + period_days }

fn Model.has_seen(self, who: Person, firm: Firm) -> Bool {
  @sights.any(sight => sight.who == who and @firms[sight.packet] == firm and @is_recent(sight))
}

fn Model.may_review(self, who: Person, packet: Int) -> Bool {
  @staff.has(who) and not @sights.any(sight => {
    sight.who == who
      and @is_recent(sight)
      and @rivalries.has((@firms[sight.packet], @firms[packet]))
  })
}

fn Model.is_waiting(self, packet: Int) -> Bool {
  not @ended.has(packet) and not @sights.any(sight => sight.packet == packet and sight.back is none)
}

fn Model.has_someone(self, packet: Int) -> Bool { Person.all.any(who => @may_review(who, packet)) }
fn Model.packets(self) -> List<Int> { List.filled_by(@firms.size, packet => packet) }

fn Model.reviewer_count(self, packet: Int) -> Int { @staff.count(who => @may_review(who, packet)) }

fn Model.after_claim(self, who: Person, packet: Int) -> Model {
  Model { ..self, sights: @sights + [Sight { who, packet, back: none }] }
}

// Tries the claim on a copy, and looks at what it did to the other packets.
fn Model.may_claim(self, who: Person, packet: Int) -> Bool {
  if not @is_waiting(packet) or not @may_review(who, packet) { return false }
  after = @after_claim(who, packet)
  @packets().all(other => {
    not after.is_waiting(other) or after.has_someone(other) or not @has_someone(other)
  })
}

// The fewest reviewers that the claim would leave to any waiting packet that it took one from.
fn Model.fewest_left(self, who: Person, packet: Int) -> Int {
  after = @after_claim(who, packet)
  poorer = @packets().filter(other => {
    after.is_waiting(other) and after.reviewer_count(other) < @reviewer_count(other)
  })

  poorer.map(other => after.reviewer_count(other)).min() else Int.max_value()
}

// A firm's packets fare alike, so looking ahead for just one of them keeps the model fast enough.
fn Model.oldest_of_each_firm(self, is_wanted: fn(Int) -> Bool) -> List<Int> {
  Firm.all
    .filter_map(
      firm => @packets().find_where(packet => @firms[packet] == firm and is_wanted(packet))
    )
    .sorted()
}

fn Model.needs_someone(self, packet: Int) -> Bool {
  not @ended.has(packet) and not @sights.any(sight => {
    sight.packet == packet and sight.back is none and @may_review(sight.who, packet)
  })
}

fn Model.leaves_work_without_anyone(self, who: Person, packet: Int) -> Bool {
  after = @after_claim(who, packet)
  after
    .oldest_of_each_firm(other => after.needs_someone(other))
    .any(other => after.gap(other) is not none and @gap(other) is none)
}

// Narrows the packets to those that pass the test, unless none does.
fn prefer(edit packets: List<Int>, is_better: fn(Int) -> Bool) {
  if packets.any(is_better) { packets.retain(is_better) }
}

// Goes through README.md's order of preference, a step at a time.
fn Model.choice(self, who: Person) -> Int? {
  var packets = @oldest_of_each_firm(packet => @may_claim(who, packet))
  prefer(edit packets, packet => not @leaves_work_without_anyone(who, packet))
  prefer(edit packets, packet => @has_seen(who, @firms[packet]))
  prefer(edit packets, packet => not @staff.any(other => {
    other != who and @has_seen(other, @firms[packet]) and @may_review(other, packet)
  }))

  most = try packets.map(packet => @fewest_left(who, packet)).max()
  packets.first_where(packet => @fewest_left(who, packet) == most)
}

// Work is without anyone if its holder can't finish it, and nobody could claim it if she gave it
// up.
fn Model.gap(self, packet: Int) -> Gap? {
  if not @needs_someone(packet) { return none }
  var freed = copy self
  for edit sight in freed.sights {
    if sight.packet == packet and sight.back is none { sight.back = @today }
  }

  if Person.all.any(who => freed.may_claim(who, packet)) { return none }
  if freed.has_someone(packet) { :stuck } else { :nobody }
}

type Step =
  | add(Firm)
  | rivals(Firm, Firm)
  | claim_named(Person, u8)
  | claim_best(Person)
  | close(u8, Outcome)
  | withdraw(u8)
  | retire_or_enroll(Person)
  | pass_days(u8)

fn name_of(packet: Int) -> Name { "{packet}" }
fn Model.now(self) -> Moment { Moment.epoch() + 24h * @today }

fn works<E>(action: fn() fails E) -> Bool {
  action() catch _ { return false }
  true
}

fn claim_named(edit ledger: Ledger, edit model: Model, who: Person, packet: Int) {
  is_allowed = model.may_claim(who, packet)
  expect works(() => ledger.claim_packet(who.id, name_of(packet), model.now())) == is_allowed
  if is_allowed { model.sights.push(Sight { who, packet, back: none }) }
}

// Returns the packet that the staffing names. If she may claim none, it can still name one, for the
// ledger to refuse.
fn checked_choice(ledger: Ledger, model: Model, who: Person) -> Int? {
  expected = model.choice(who)
  name = Staffing(ledger, model.now()).best_packet(who.id) catch _ {
    expect expected is none
    return none
  }

  expect expected is none or expected == name.to_int()
  name.to_int()
}

fn close(edit ledger: Ledger, edit model: Model, at: Int, outcome: Outcome) {
  Sight { who, packet, back } = model.sights[at]
  if back is not none { return }
  is_allowed = outcome is :returned or model.may_review(who, packet)
  expect works(() => ledger.close_claim(who.id, name_of(packet), outcome, model.now()))
    == is_allowed
  if is_allowed { model.sights[at].back = model.today }
  if is_allowed and outcome is :finished { _ = model.ended.add(packet) }
}

fn declare(edit ledger: Ledger, edit model: Model, a: Firm, b: Firm) {
  expect works(() => ledger.declare_rivals(a.id, b.id)) == (a != b)
  if a == b { return }
  model.rivalries.extend([(a, b), (b, a)])
  expected = model.sights
    .filter(sight => model.is_recent(sight) and [a, b].has(model.firms[sight.packet]))
    .map(
      sight => (
        sight.who.id,
        some(name_of(sight.packet)),
        [a, b].all(firm => model.has_seen(sight.who, firm)),
      )
    )
  affected = Staffing(ledger, model.now()).affected_claims(a.id, b.id)
  expect affected.map(found => (found.entry.analyst, found.entry.packet, found.is_conflict))
    == expected

  // The report has a row for each of those claims, and then one for each packet that has a gap.
  rows =
    reports.rivalry(ledger, a.id, b.id, model.now()).lines().filter(line => line.starts_with(" "))
  left = model.packets().filter(packet => model.gap(packet) is not none)
  expect rows.size == expected.size + left.size
  for at, (analyst, name, is_conflict) in expected {
    packet = name else panic("the model has only claims")
    expect rows[at].words().list()[..2] == [analyst, packet]
    expect rows[at].contains("CONFLICT") == is_conflict
    expect rows[at].ends_with(if ledger.packets[packet].company == a.id { b.id } else { a.id })
  }

  for at, packet in left { expect rows[expected.size + at].starts_with("  {packet} ") }
}

fn take_step(edit ledger: Ledger, edit model: Model, step: Step) {
  match step {
    :add(firm) => {
      ledger.add_packet(name_of(model.firms.size), firm.id)
      model.firms.push(firm)
    }
    :rivals(a, b) => declare(edit ledger, edit model, a, b)
    :claim_named(who, pick) =>
      claim_named(edit ledger, edit model, who, Int(pick) % model.firms.size)
    :claim_best(who) => if checked_choice(ledger, model, who) is some(packet) {
      claim_named(edit ledger, edit model, who, packet)
    }
    :close(pick, outcome) => if not model.sights.is_empty() {
      close(edit ledger, edit model, Int(pick) % model.sights.size, outcome)
    }
    :withdraw(pick) => {
      packet = Int(pick) % model.firms.size
      expect works(() => ledger.withdraw(name_of(packet))) == model.is_waiting(packet)
      if model.is_waiting(packet) { _ = model.ended.add(packet) }
    }
    :retire_or_enroll(who) if not model.staff.has(who) => {
      ledger.enroll(who.id, none)
      model.staff.push(who)
    }
    :retire_or_enroll(who) => {
      is_free = not model.sights.any(sight => sight.who == who and sight.back is none)
      expect works(() => ledger.retire(who.id)) == is_free
      if is_free { model.staff.retain(other => other != who) }
    }
    :pass_days(days) => model.today += Int(days) % (period_days + 2)
  }
}

// Starts with the first few people and two packets for each firm, and compares after each step.
fn compare(staff_size: Int, steps: [Step]) {
  var ledger = Ledger.new(24h * period_days), model = Model {}
  for who in Person.all[..staff_size] { take_step(edit ledger, edit model, :retire_or_enroll(who)) }
  for firm in Firm.all {
    ledger.add_company(firm.id)
    for _ in 0..2 { take_step(edit ledger, edit model, :add(firm)) }
  }

  for step in steps {
    take_step(edit ledger, edit model, step)
    gaps = Staffing(ledger, model.now()).gaps()
    for packet in model.packets() { expect gaps.get(name_of(packet)) == model.gap(packet) }
    for who in model.staff { _ = checked_choice(ledger, model, who) }
  }

  expect json.decode_saved<Ledger>(json.encode(ledger)) == ledger
}

test "the desk agrees with the model" (steps: List<Step>) { compare(3, steps) }

// Generated lists are too short to build up many ties, so this draws mostly claims and returns.
fn draw_step(edit rng: random.Rng, staff_size: Int) -> Step {
  who = Person.all[rng.below(staff_size)]
  (firm, other) = (Firm.all[rng.below(Firm.all.size)], Firm.all[rng.below(Firm.all.size)])
  pick = u8(rng.below(256))
  match rng.below(20) {
    0..=1 => :add(firm)
    2..=4 => :rivals(firm, other)
    5..=7 => :claim_named(who, pick)
    8..=11 => :claim_best(who)
    12..=14 => :close(pick, :returned)
    15..=16 => :close(pick, :finished)
    17 => :withdraw(pick)
    18 => :retire_or_enroll(who)
    else => :pass_days(pick)
  }
}

test "the desk agrees with the model over a long run, whether staff are few or many" (seed: u64) {
  var rng = random.new(seed)
  staff_size = rng.between(1, Person.all.size)
  compare(staff_size, List.filled_by(80, _ => draw_step(edit rng, staff_size)))
}
