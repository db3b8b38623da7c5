// Compares the ledger and the staffing with a slow model that shares no code with them.
import json
import random
import time
import ./ledger { Ledger, Outcome }
import ./names { Name }
import ./reports
import ./staffing { Gap, Staffing }

const period_days = 3

table Person | id: Name {
  ann        | "ann"
  bob        | "bob"
  cat        | "cat"
  dan        | "dan"
  eve        | "eve"
}

table Firm | id: Name {
  acme     | "acme"
  globex   | "globex"
  initech  | "initech"
  hooli    | "hooli"
  soylent  | "soylent"
  wonka    | "wonka"
}

// Packets are numbered, and a disclosure has none. `back` is the day on which its period starts.
data Sight { who: Person, firm: Firm, packet: Int?, began: Int, back: Int?, is_dated: Bool = false }

data Model {
  today: Int = 0,
  staff: List<Person> = [],
  known: Set<Person> = Set(),  // the staff, and those who have retired
  rivalries: Set<(Firm, Firm)> = Set(),
  firms: List<Firm> = [],
  ended: Set<Int> = Set(),  // finished or withdrawn
  sights: List<Sight> = [],
}

fn Model.is_recent(self, sight: Sight) -> Bool { @today < (sight.back else @today) + period_days }

fn Model.has_seen(self, who: Person, firm: Firm) -> Bool {
  @sights.any(sight => sight.who == who and sight.firm == firm and @is_recent(sight))
}

fn Model.may_review(self, who: Person, packet: Int) -> Bool {
  @staff.has(who) and not @sights.any(sight => {
    sight.who == who and @is_recent(sight) and @rivalries.has((sight.firm, @firms[packet]))
  })
}

fn Model.is_waiting(self, packet: Int) -> Bool {
  not @ended.has(packet) and not @sights.any(sight => sight.packet == packet and sight.back is none)
}

fn Model.has_someone(self, packet: Int) -> Bool { Person.all.any(who => @may_review(who, packet)) }
fn Model.packets(self) -> List<Int> { List.filled_by(@firms.size, packet => packet) }

fn Model.reviewer_count(self, packet: Int) -> Int { @staff.count(who => @may_review(who, packet)) }

fn Model.after_claim(self, who: Person, packet: Int) -> Model {
  sight = Sight { who, firm: @firms[packet], packet, began: @today, back: none }
  Model { ..self, sights: @sights + [sight] }
}

// Tries the claim on a copy, and looks at what it did to the other packets.
fn Model.may_claim(self, who: Person, packet: Int) -> Bool {
  if not @is_waiting(packet) or not @may_review(who, packet) { return false }
  after = @after_claim(who, packet)
  @packets().all(other => {
    not after.is_waiting(other) or after.has_someone(other) or not @has_someone(other)
  })
}

// The fewest reviewers that the claim would leave to any waiting packet that it took one from.
fn Model.fewest_left(self, who: Person, packet: Int) -> Int {
  after = @after_claim(who, packet)
  poorer = @packets().filter(other => {
    after.is_waiting(other) and after.reviewer_count(other) < @reviewer_count(other)
  })

  poorer.map(other => after.reviewer_count(other)).min() else Int.max_value()
}

// A firm's waiting packets fare alike, and so do its held ones that need someone. Looking ahead for
// just one of them keeps the model fast enough.
fn Model.oldest_of_each_firm(self, is_wanted: fn(Int) -> Bool) -> List<Int> {
  Firm.all
    .filter_map(
      firm => @packets().find_where(packet => @firms[packet] == firm and is_wanted(packet))
    )
    .sorted()
}

fn Model.needs_someone(self, packet: Int) -> Bool {
  not @ended.has(packet) and not @sights.any(sight => {
    sight.packet == packet and sight.back is none and @may_review(sight.who, packet)
  })
}

fn Model.leaves_work_without_anyone(self, who: Person, packet: Int) -> Bool {
  after = @after_claim(who, packet)
  waiting = after.oldest_of_each_firm(other => after.is_waiting(other))
  held =
    after.oldest_of_each_firm(other => after.needs_someone(other) and not after.is_waiting(other))
  (waiting + held).any(other => after.gap(other) is not none and @gap(other) is none)
}

// Narrows the packets to those that pass the test, unless none does.
fn prefer(edit packets: List<Int>, is_better: fn(Int) -> Bool) {
  if packets.any(is_better) { packets.retain(is_better) }
}

// Goes through README.md's order of preference, a step at a time.
fn Model.choice(self, who: Person) -> Int? {
  var packets = @oldest_of_each_firm(packet => @may_claim(who, packet))
  prefer(edit packets, packet => not @leaves_work_without_anyone(who, packet))
  prefer(edit packets, packet => @has_seen(who, @firms[packet]))
  prefer(edit packets, packet => not @staff.any(other => {
    other != who and @has_seen(other, @firms[packet]) and @may_review(other, packet)
  }))

  most = try packets.map(packet => @fewest_left(who, packet)).max()
  packets.first_where(packet => @fewest_left(who, packet) == most)
}

// Work is without anyone if nobody could claim it. If its holder can't finish it, that's asked once
// all such work has been given up.
fn Model.gap(self, packet: Int) -> Gap? {
  if not @needs_someone(packet) { return none }
  var freed = copy self
  if not @is_waiting(packet) {
    for edit sight in freed.sights {
      if sight.packet is some(held) and sight.back is none and not @may_review(sight.who, held) {
        sight.back = @today
      }
    }
  }

  if Person.all.any(who => freed.may_claim(who, packet)) { return none }
  if freed.has_someone(packet) { :stuck } else { :nobody }
}

// The claims, and then the disclosures.
fn Model.listed(self, is_wanted: fn(Sight) -> Bool) -> List<Sight> {
  @sights.filter(sight => sight.packet is not none and is_wanted(sight))
    + @sights.filter(sight => sight.packet is none and is_wanted(sight))
}

fn Sight.began_before_end_of(self, other: Sight) -> Bool {
  back = other.back else return true
  @began < back + period_days
}

fn Model.is_clash(self, sight: Sight, other: Sight) -> Bool {
  other.who == sight.who
    and @rivalries.has((sight.firm, other.firm))
    and other.began_before_end_of(sight)
    and sight.began_before_end_of(other)
}

fn Model.find_ongoing(self, who: Person, firm: Firm) -> Int? {
  @sights.find_where(sight => {
    sight.who == who and sight.firm == firm and sight.packet is none and sight.back is none
  })
}

type Step =
  | add(Firm)
  | rivals(Firm, Firm)
  | claim_named(Person, u8)
  | claim_best(Person)
  | close(u8, Outcome)
  | refile(u8, Firm)
  | refile_returned(u8, Firm)
  | withdraw(u8)
  | retire_or_enroll(Person)
  | pass_days(u8)
  | disclose_dated(Person, Firm, u8)
  | disclose_ongoing(Person, Firm)
  | end_access(u8)

fn name_of(packet: Int) -> Name { "{packet}" }

fn Sight.label(self) -> Text {
  if @packet is some(packet) { "{packet}" } else { "(outside)" }
}

fn start_of(day: Int) -> Moment { Moment.epoch() + 24h * day }
fn Model.now(self) -> Moment { start_of(@today) }

fn Model.standing(self, sight: Sight) -> Text {
  back = sight.back else return if sight.packet is none { "ongoing" } else { "held" }
  end = start_of(back + period_days)
  if @is_recent(sight) { "bars rivals until {end}" } else { "bar ended {end}" }
}

fn Model.history_row(self, sight: Sight) -> Text {
  began = start_of(sight.began)
  beginning = match (sight.packet, sight.is_dated) {
    (some(_), _) => "claimed {began}"
    (none, true) => "last seen {time.date(began)}"
    (none, false) => "since {began}"
  }

  "{sight.label()} {sight.firm.id} {beginning} {@standing(sight)}"
}

fn Model.gap_rows(self) -> List<Text> {
  @packets().filter_map(packet => @gap(packet).map(gap => "{packet} {gap.explanation}"))
}

// The rows of a report's sections, with one space between their words.
fn rows_of(report: Str) -> List<Text> {
  report.lines().filter(line => line.starts_with(" ")).map(line => line.words().list().join(" "))
}

fn works<E>(action: fn() fails E) -> Bool {
  action() catch _ { return false }
  true
}

fn claim_named(edit ledger: Ledger, edit model: Model, who: Person, packet: Int) {
  is_allowed = model.may_claim(who, packet)
  expect works(() => ledger.claim_packet(who.id, name_of(packet), model.now())) == is_allowed
  if is_allowed { model = model.after_claim(who, packet) }
}

// Returns the packet that the staffing names. If she may claim none, it can still name one, for the
// ledger to refuse.
fn checked_choice(ledger: Ledger, model: Model, who: Person) -> Int? {
  expected = model.choice(who)
  name = Staffing(ledger, model.now()).best_packet(who.id) catch _ {
    expect expected is none
    return none
  }

  expect expected is none or expected == name.to_int()
  name.to_int()
}

fn close(edit ledger: Ledger, edit model: Model, at: Int, outcome: Outcome) {
  Sight { who, packet: some(packet), back: none, .. } = model.sights[at] else return
  is_allowed = outcome is :returned or model.may_review(who, packet)
  expect works(() => ledger.close_claim(who.id, name_of(packet), outcome, model.now()))
    == is_allowed
  if is_allowed { model.sights[at].back = model.today }
  if is_allowed and outcome is :finished { _ = model.ended.add(packet) }
}

fn declare(edit ledger: Ledger, edit model: Model, a: Firm, b: Firm) {
  expect works(() => ledger.declare_rivals(a.id, b.id)) == (a != b)
  if a == b { return }
  model.rivalries.extend([(a, b), (b, a)])
  expected = model.listed(sight => model.is_recent(sight) and [a, b].has(sight.firm)).map(sight => {
    is_conflict = [a, b].all(firm => model.has_seen(sight.who, firm))
    effect = if is_conflict { "CONFLICT: also tied to" } else { "barred from" }
    rival = if sight.firm == a { b } else { a }
    "{sight.who.id} {sight.label()} {model.standing(sight)} {effect} {rival.id}"
  })

  expect rows_of(reports.rivalry(ledger, a.id, b.id, model.now())) == expected + model.gap_rows()
}

// With no day, the disclosure is ongoing.
fn disclose(edit ledger: Ledger, edit model: Model, who: Person, firm: Firm, day: Int?) {
  is_allowed = model.known.has(who) and (day else model.today) <= model.today
  last_seen = day.map(number => time.date(start_of(number)))
  entry = ledger.disclose(who.id, firm.id, last_seen, model.now()) catch _ {
    expect not is_allowed
    return
  }

  expect is_allowed
  sight = match (day, model.find_ongoing(who, firm)) {
    (some(began), _) => Sight { who, firm, packet: none, began, back: began + 1, is_dated: true }
    (none, some(at)) => model.sights[at]
    (none, none) => Sight { who, firm, packet: none, began: model.today, back: none }
  }

  if not model.sights.has(sight) { model.sights.push(sight) }
  clashes = model.listed(other => model.is_clash(sight, other))
  report = reports.disclosure(ledger, entry, model.now())
  expect report.starts_with("Disclosed for {who.id}: {firm.id}, {model.standing(sight)}\n")
  expect rows_of(report) == clashes.map(other => model.history_row(other)) + model.gap_rows()
}

fn refile(edit ledger: Ledger, edit model: Model, packet: Int, firm: Firm) {
  expect works(() => ledger.refile(name_of(packet), firm.id)) == model.is_waiting(packet)
  if not model.is_waiting(packet) { return }
  model.firms[packet] = firm
  for sight in model.sights.filter(sight => sight.packet == packet) {
    _ = model.sights.push_unique(Sight { ..sight, firm })
  }

  real = model.sights.filter(sight => sight.packet == packet and sight.firm == firm)
  clashes = model.listed(
    other => other.packet != packet and real.any(sight => model.is_clash(sight, other))
  )
  expect rows_of(reports.refiling(ledger, name_of(packet), firm.id, model.now()))
    == clashes.map(other => "{other.who.id} {model.history_row(other)}") + model.gap_rows()
}

// However a claim was recorded, she has seen the papers of the firm that its packet has now.
fn check_real_rivals_are_barred(staffing: Staffing, model: Model) {
  for sight in model.sights {
    packet = sight.packet else continue
    for (firm, rival) in model.rivalries {
      if firm == model.firms[packet] and model.is_recent(sight) {
        expect not staffing.is_eligible(sight.who.id, rival.id)
      }
    }
  }
}

fn take_step(edit ledger: Ledger, edit model: Model, step: Step) {
  match step {
    :add(firm) => {
      ledger.add_packet(name_of(model.firms.size), firm.id)
      model.firms.push(firm)
    }
    :rivals(a, b) => declare(edit ledger, edit model, a, b)
    :claim_named(who, pick) =>
      claim_named(edit ledger, edit model, who, Int(pick) % model.firms.size)
    :claim_best(who) => if checked_choice(ledger, model, who) is some(packet) {
      claim_named(edit ledger, edit model, who, packet)
    }
    :close(pick, outcome) => if not model.sights.is_empty() {
      close(edit ledger, edit model, Int(pick) % model.sights.size, outcome)
    }
    :refile(pick, firm) => refile(edit ledger, edit model, Int(pick) % model.firms.size, firm)
    :refile_returned(pick, firm) => {
      returned = model.sights.filter_map(sight => sight.packet).filter(at => model.is_waiting(at))
      if not returned.is_empty() {
        refile(edit ledger, edit model, returned[Int(pick) % returned.size], firm)
      }
    }
    :withdraw(pick) => {
      packet = Int(pick) % model.firms.size
      expect works(() => ledger.withdraw(name_of(packet))) == model.is_waiting(packet)
      if model.is_waiting(packet) { _ = model.ended.add(packet) }
    }
    :retire_or_enroll(who) if not model.staff.has(who) => {
      ledger.enroll(who.id, none)
      model.staff.push(who)
      _ = model.known.add(who)
    }
    :retire_or_enroll(who) => {
      is_free = not model.sights.any(sight => {
        sight.who == who and sight.packet is not none and sight.back is none
      })

      expect works(() => ledger.retire(who.id)) == is_free
      if is_free { model.staff.retain(other => other != who) }
    }
    :pass_days(days) => model.today += Int(days) % (period_days + 2)
    :disclose_dated(who, firm, pick) =>
      disclose(edit ledger, edit model, who, firm, model.today + 1 - Int(pick) % (3 * period_days))
    :disclose_ongoing(who, firm) => disclose(edit ledger, edit model, who, firm, none)
    :end_access(pick) => if not model.sights.is_empty() {
      Sight { who, firm, .. } = model.sights[Int(pick) % model.sights.size]
      ongoing = model.find_ongoing(who, firm)
      expect works(() => ledger.end_access(who.id, firm.id, model.now())) == (ongoing is not none)
      if ongoing is some(at) { model.sights[at].back = model.today }
    }
  }
}

// Starts with the first few people and two packets for each firm, and compares after each step.
fn compare(staff_size: Int, steps: [Step]) {
  var ledger = Ledger.new(24h * period_days), model = Model {}
  for who in Person.all[..staff_size] { take_step(edit ledger, edit model, :retire_or_enroll(who)) }
  for firm in Firm.all {
    ledger.add_company(firm.id)
    for _ in 0..2 { take_step(edit ledger, edit model, :add(firm)) }
  }

  for step in steps {
    take_step(edit ledger, edit model, step)
    staffing = Staffing(ledger, model.now())
    check_real_rivals_are_barred(staffing, model)
    gaps = staffing.gaps()
    for packet in model.packets() { expect gaps.get(name_of(packet)) == model.gap(packet) }
    for who in model.staff { _ = checked_choice(ledger, model, who) }
  }

  for who in model.known {
    expect rows_of(reports.history(ledger, who.id, model.now()))
      == model.listed(sight => sight.who == who).map(sight => model.history_row(sight))
  }

  expect json.decode_saved<Ledger>(json.encode(ledger)) == ledger
}

test "the desk agrees with the model" (steps: List<Step>) { compare(3, steps) }

// Generated lists are too short to build up many ties, so this draws mostly claims and returns.
fn draw_step(edit rng: random.Rng, staff_size: Int, has_disclosures: Bool) -> Step {
  who = Person.all[rng.below(staff_size)]
  (firm, other) = (Firm.all[rng.below(Firm.all.size)], Firm.all[rng.below(Firm.all.size)])
  pick = u8(rng.below(256))
  match rng.below(if has_disclosures { 28 } else { 23 }) {
    0..=1 => :add(firm)
    2..=4 => :rivals(firm, other)
    5..=7 => :claim_named(who, pick)
    8..=11 => :claim_best(who)
    12..=14 => :close(pick, :returned)
    15..=16 => :close(pick, :finished)
    17 => :withdraw(pick)
    18 => :retire_or_enroll(who)
    19 => :pass_days(pick)
    20 => :refile(pick, firm)
    21..=22 => :refile_returned(pick, firm)
    23..=24 => :disclose_dated(who, firm, pick)
    25 => :disclose_ongoing(who, firm)
    else => :end_access(pick)
  }
}

test "the desk agrees with the model over a long run, whether staff are few or many" (seed: u64) {
  var rng = random.new(seed)
  staff_size = rng.between(1, Person.all.size)

  // Disclosures soon bar most people, so there are runs without them too.
  has_disclosures = each(false, true)
  compare(staff_size, List.filled_by(80, _ => draw_step(edit rng, staff_size, has_disclosures)))
}

// Time passes often here, so that a refiled packet's claims fall on each side of a bar's end.
test "a refiling's clashes agree with the model, however the claims are spread in time" (
  seed: u64,
) {
  var rng = random.new(seed)
  compare(2, List.filled_by(50, _ => {
    (who, pick) = (Person.all[rng.below(2)], u8(rng.below(256)))
    (firm, other) = (Firm.all[rng.below(3)], Firm.all[rng.below(3)])
    match rng.below(16) {
      0 => Step.rivals(firm, other)
      1..=3 => :claim_named(who, u8(rng.below(6)))
      4..=9 => :close(pick, :returned)
      10..=11 => :pass_days(pick)
      12 => :disclose_dated(who, firm, pick)
      else => :refile_returned(pick, firm)
    }
  }))
}
