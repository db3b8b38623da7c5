// Compares the ledger and the staffing with a slow model that shares no code with them.
import json
import ./ledger { Ledger, Outcome }
import ./names { Name }
import ./staffing { Gap, Staffing }

const period_days = 3

table Person | id: Name {
  ann        | "ann"
  bob        | "bob"
  cat        | "cat"
}

table Firm | id: Name {
  acme     | "acme"
  globex   | "globex"
  initech  | "initech"
}

// Packets are numbered. `back` is the day that the analyst gave this one up.
data Sight { who: Person, packet: Int, back: Int? }

data Model {
  today: Int = 0,
  rivalries: List<(Firm, Firm)> = [],
  firms: List<Firm> = [],
  finished: Set<Int> = Set(),
  retired: Set<Person> = Set(),
  sights: List<Sight> = [],
}

fn Model.is_recent(self, sight: Sight) -> Bool { @today < (sight.back else @today) + period_days }

fn Model.has_seen(self, who: Person, firm: Firm) -> Bool {
  @sights.any(sight => sight.who == who and @firms[sight.packet] == firm and @is_recent(sight))
}

fn Model.may_review(self, who: Person, packet: Int) -> Bool {
  not @retired.has(who)
    and not @rivalries.any(((a, b)) => a == @firms[packet] and @has_seen(who, b))
}

fn Model.is_waiting(self, packet: Int) -> Bool {
  not @finished.has(packet)
    and not @sights.any(sight => sight.packet == packet and sight.back is none)
}

fn Model.has_someone(self, packet: Int) -> Bool { Person.all.any(who => @may_review(who, packet)) }
fn Model.packets(self) -> List<Int> { List.filled_by(@firms.size, packet => packet) }

// Tries the claim on a copy, and looks at what it did to the other packets.
fn Model.may_claim(self, who: Person, packet: Int) -> Bool {
  after = Model { ..self, sights: @sights + [Sight { who, packet, back: none }] }
  @is_waiting(packet) and @may_review(who, packet) and @packets().all(other => {
    not after.is_waiting(other) or after.has_someone(other) or not @has_someone(other)
  })
}

// Work is without anyone if its holder can't finish it, and nobody could claim it if she gave it
// up.
fn Model.gap(self, packet: Int) -> Gap? {
  if @finished.has(packet) { return none }
  var freed = copy self
  for edit sight in freed.sights {
    if sight.packet == packet and sight.back is none {
      if @may_review(sight.who, packet) { return none }
      sight.back = @today
    }
  }

  if Person.all.any(who => freed.may_claim(who, packet)) { return none }
  if freed.has_someone(packet) { :stuck } else { :nobody }
}

type Step =
  | add(Firm)
  | rivals(Firm, Firm)
  | claim_named(Person, u8)
  | claim_best(Person)
  | close(u8, Outcome)
  | retire_or_enroll(Person)
  | pass_days(u8)

fn name_of(packet: Int) -> Name { "{packet}" }
fn Model.now(self) -> Moment { Moment.epoch() + 24h * @today }

fn works<E>(action: fn() fails E) -> Bool {
  action() catch _ { return false }
  true
}

fn claim_named(edit ledger: Ledger, edit model: Model, who: Person, packet: Int) {
  is_allowed = model.may_claim(who, packet)
  expect works(() => ledger.claim_packet(who.id, name_of(packet), model.now())) == is_allowed
  if is_allowed { model.sights.push(Sight { who, packet, back: none }) }
}

fn claim_best(edit ledger: Ledger, edit model: Model, who: Person) {
  allowed = model.packets().filter(packet => model.may_claim(who, packet))
  name = Staffing(ledger, model.now()).best_packet(who.id) catch _ {
    expect allowed.is_empty()
    return
  }

  chosen = name.to_int() else panic("packets are numbered")
  expect allowed.has(chosen) or allowed.is_empty()
  if allowed.any(packet => model.has_seen(who, model.firms[packet])) {
    expect model.has_seen(who, model.firms[chosen])
  }

  claim_named(edit ledger, edit model, who, chosen)
}

fn close(edit ledger: Ledger, edit model: Model, at: Int, outcome: Outcome) {
  Sight { who, packet, back } = model.sights[at]
  if back is not none { return }
  is_allowed = outcome is :returned or model.may_review(who, packet)
  expect works(() => ledger.close_claim(who.id, name_of(packet), outcome, model.now()))
    == is_allowed
  if is_allowed { model.sights[at].back = model.today }
  if is_allowed and outcome is :finished { _ = model.finished.add(packet) }
}

fn declare(edit ledger: Ledger, edit model: Model, a: Firm, b: Firm) {
  expect works(() => ledger.declare_rivals(a.id, b.id)) == (a != b)
  if a == b { return }
  model.rivalries += [(a, b), (b, a)]
  expected = model.sights
    .filter(sight => model.is_recent(sight) and [a, b].has(model.firms[sight.packet]))
    .map(
      sight => (
        sight.who.id,
        name_of(sight.packet),
        [a, b].all(firm => model.has_seen(sight.who, firm)),
      )
    )
  affected = Staffing(ledger, model.now()).affected_claims(a.id, b.id)
  expect affected.map(found => (found.entry.analyst, found.entry.packet, found.is_conflict))
    == expected
}

fn take_step(edit ledger: Ledger, edit model: Model, step: Step) {
  match step {
    :add(firm) => {
      ledger.add_packet(name_of(model.firms.size), firm.id)
      model.firms.push(firm)
    }
    :rivals(a, b) => declare(edit ledger, edit model, a, b)
    :claim_named(who, pick) =>
      claim_named(edit ledger, edit model, who, Int(pick) % model.firms.size)
    :claim_best(who) => claim_best(edit ledger, edit model, who)
    :close(pick, outcome) => if not model.sights.is_empty() {
      close(edit ledger, edit model, Int(pick) % model.sights.size, outcome)
    }
    :retire_or_enroll(who) if model.retired.has(who) => {
      ledger.enroll(who.id, none)
      _ = model.retired.swap_remove(who)
    }
    :retire_or_enroll(who) => {
      is_free = not model.sights.any(sight => sight.who == who and sight.back is none)
      expect works(() => ledger.retire(who.id)) == is_free
      if is_free { _ = model.retired.add(who) }
    }
    :pass_days(days) => model.today += Int(days) % (period_days + 2)
  }
}

test "the desk agrees with the model" (steps: List<Step>) {
  var ledger = Ledger.new(24h * period_days), model = Model {}
  for who in Person.all { ledger.enroll(who.id, none) }
  for firm in Firm.all {
    ledger.add_company(firm.id)
    for _ in 0..2 { take_step(edit ledger, edit model, :add(firm)) }
  }

  for step in steps {
    take_step(edit ledger, edit model, step)
    gaps = Staffing(ledger, model.now()).gaps()
    for packet in model.packets() { expect gaps.get(name_of(packet)) == model.gap(packet) }
  }

  expect json.decode_saved<Ledger>(json.encode(ledger)) == ledger
}
