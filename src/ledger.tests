import json
import ./firms { date_of, on_day, rival_chain }

test "a rivalry goes both ways, but doesn't spread to a rival's rivals" {
  ledger = rival_chain([])
  expect ledger.are_rivals("acme", "globex") and ledger.are_rivals("globex", "acme")
  expect not ledger.are_rivals("acme", "initech")
}

test "a misspelled company is refused" {
  var ledger = rival_chain([])
  expect ledger.declare_rivals("acme", "globx") fails Refusal.unknown_company("globx")
  expect ledger.declare_rivals("acm", "globex") fails Refusal.unknown_company("acm")
  expect ledger.add_packet("x", "globx") fails Refusal.unknown_company("globx")
  expect ledger.declare_rivals("acme", "acme") fails Refusal.own_rival("acme")
  expect ledger == rival_chain([])
}

test "a name or an account can't be used twice" {
  var ledger = rival_chain([])
  ledger.enroll("ann", 1001)
  expect ledger.add_company("acme") fails Refusal.company_exists("acme")
  expect ledger.add_packet("acme-1", "globex") fails Refusal.packet_exists("acme-1")
  expect ledger.enroll("ann", none) fails Refusal.analyst_exists("ann")
  expect ledger.enroll("anna", 1001) fails Refusal.account_taken(1001, "ann")
  expect ledger.analyst_with_uid(1001) == "ann" and ledger.analyst_with_uid(1002) is none
}

test "a saved ledger with a one-sided rivalry isn't read" {
  saved = json.encode(rival_chain(["ann"]))
  expect json.decode_saved<Ledger>(saved) == rival_chain(["ann"])
  expect json.try_decode<Ledger>(saved.replace(`"acme":["globex"]`, `"acme":[]`)) is none
}

test "holding a packet bars its company's rivals, however long it's held" {
  var ledger = rival_chain(["ann", "bob", "cat"])
  ledger.claim_packet("ann", "acme-1", on_day(0))
  expect ledger.claim_packet("ann", "globex-1", on_day(each(0, 90, 5000))) fails Refusal.barred(
    "ann",
    "globex",
    "acme-1",
    none,
  )
  ledger.claim_packet("ann", "initech-1", on_day(0))
}

test "the bar lasts for exactly one period after a packet is returned or finished" {
  var ledger = rival_chain(["ann", "bob", "cat"])
  ledger.claim_packet("ann", "acme-1", on_day(0))
  ledger.close_claim("ann", "acme-1", each(Outcome.all), on_day(10))
  expect ledger.claim_packet("ann", "globex-1", on_day(100) - 1us) fails Refusal.barred(
    "ann",
    "globex",
    "acme-1",
    on_day(100),
  )
  ledger.claim_packet("ann", "globex-1", on_day(100))
  expect ledger.history.map(entry => entry.packet) == ["acme-1", "globex-1"]
}

test "a clock that's set back doesn't start the period before the claim" {
  var ledger = rival_chain(["ann", "bob", "cat"])
  ledger.claim_packet("ann", "acme-1", on_day(500))
  ledger.close_claim("ann", "acme-1", :returned, on_day(0))
  expect ledger.claim_packet("ann", "globex-1", on_day(each(0, 100, 589))) fails Refusal.barred(
    "ann",
    "globex",
    "acme-1",
    on_day(590),
  )
}

test "a packet has one holder, and waits again only if it's returned" {
  var ledger = rival_chain(["ann", "bob", "cat"])
  now = on_day(0)
  ledger.claim_packet("ann", "acme-1", now)
  expect ledger.claim_packet("bob", "acme-1", now) fails Refusal.not_waiting("acme-1")
  expect ledger.close_claim("bob", "acme-1", :returned, now) fails Refusal.not_holder(
    "bob",
    "acme-1",
  )
  ledger.close_claim("ann", "acme-1", :returned, now)
  expect ledger.check_may_read("ann", "acme-1", now) fails Refusal.not_holder("ann", "acme-1")
  ledger.claim_packet("bob", "acme-1", now)
  ledger.close_claim("bob", "acme-1", :finished, now)
  expect ledger.claim_packet("ann", "acme-1", now) fails Refusal.not_waiting("acme-1")
}

test "a new rivalry stops someone tied to both from reading or finishing, but not from returning" {
  var ledger = rival_chain(["ann", "bob", "cat"])
  now = on_day(0)
  ledger.claim_packet("ann", "acme-1", now)
  ledger.claim_packet("ann", "initech-1", now)
  ledger.declare_rivals("acme", "initech")
  barred = Refusal.barred("ann", "acme", "initech-1", none)
  expect ledger.check_may_read("ann", "acme-1", now) fails barred
  expect ledger.close_claim("ann", "acme-1", :finished, now) fails barred
  ledger.close_claim("ann", "acme-1", :returned, now)
}

test "a waiting packet keeps its last eligible reviewer" {
  var ledger = rival_chain(["ann", "bob"])
  now = on_day(0)
  ledger.claim_packet("ann", "acme-1", now)
  expect ledger.claim_packet("bob", "initech-1", now) fails Refusal.last_reviewer("bob", "globex-1")
  ledger.claim_packet("ann", "initech-1", now)
  ledger.claim_packet("bob", "globex-1", now)
}

test "one analyst can take neither of two rival packets, until one is withdrawn" {
  var ledger = rival_chain(["ann"])
  now = on_day(0)
  expect ledger.claim_packet("ann", "acme-1", now) fails Refusal.last_reviewer("ann", "globex-1")
  expect ledger.claim_packet("ann", "globex-1", now) fails Refusal.last_reviewer("ann", "acme-1")
  ledger.withdraw("globex-1")
  ledger.claim_packet("ann", "acme-1", now)
  expect ledger.withdraw("acme-1") fails Refusal.not_waiting("acme-1")
}

test "a packet that already has nobody doesn't hold up other claims" {
  var ledger = rival_chain(["ann"])
  ledger.withdraw("globex-1")
  ledger.claim_packet("ann", "acme-1", on_day(0))
  ledger.add_packet("globex-2", "globex")
  ledger.claim_packet("ann", "initech-1", on_day(0))
}

test "a retired analyst doesn't count as a reviewer, and comes back with her history" {
  var ledger = rival_chain(["ann", "bob"])
  now = on_day(0)
  ledger.claim_packet("ann", "globex-1", now)
  expect ledger.retire("ann") fails Refusal.still_holding("ann", "globex-1")
  ledger.close_claim("ann", "globex-1", :returned, now)
  ledger.retire("ann")
  expect ledger.claim_packet("ann", "globex-1", now) fails Refusal.retired("ann")
  expect ledger.claim_packet("bob", "acme-1", now) fails Refusal.last_reviewer("bob", "globex-1")

  ledger.enroll("ann", none)
  expect ledger.claim_packet("ann", "acme-1", now) fails Refusal.barred(
    "ann",
    "acme",
    "globex-1",
    on_day(90),
  )
  ledger.claim_packet("bob", "acme-1", now)
}

test "an analyst can be given an account later, but never another" {
  var ledger = rival_chain(["ann"])
  ledger.enroll("ann", 1001)
  expect ledger.enroll("ann", 1001) fails Refusal.analyst_exists("ann")
  ledger.retire("ann")
  expect ledger.enroll("ann", 1002) fails Refusal.other_account("ann")
  expect ledger.enroll("anna", 1001) fails Refusal.account_taken(1001, "ann")
  ledger.enroll("ann", none)
  expect ledger.analyst_with_uid(1001) == "ann"
}

test "a refusal names the bar that ends last" {
  var ledger = rival_chain(["ann", "bob"])
  ledger.claim_packet("ann", "acme-1", on_day(0))
  ledger.claim_packet("ann", "initech-1", on_day(1))
  ledger.close_claim("ann", "initech-1", :finished, on_day(2))
  expect ledger.claim_packet("ann", "globex-1", on_day(3)) fails Refusal.barred(
    "ann",
    "globex",
    "acme-1",
    none,
  )
  ledger.close_claim("ann", "acme-1", :finished, on_day(10))
  expect ledger.claim_packet("ann", "globex-1", on_day(11)) fails Refusal.barred(
    "ann",
    "globex",
    "acme-1",
    on_day(100),
  )
}

test "a dated disclosure bars rivals until exactly one period after its day's end" {
  var ledger = rival_chain(["ann", "bob", "cat"])
  disclosure = ledger.disclose("ann", "acme", date_of(10), on_day(each(10, 20)) + 5h)
  expect disclosure.opened == on_day(10)
  expect ledger.claim_packet("ann", "globex-1", on_day(101) - 1us) fails Refusal.barred_outside(
    "ann",
    "globex",
    "acme",
    on_day(101),
  )
  ledger.claim_packet("ann", "globex-1", on_day(101))
}

test "an ongoing disclosure bars rivals like a held packet, and a dated one doesn't end it" {
  var ledger = rival_chain(["ann", "bob", "cat"])
  _ = ledger.disclose("ann", "acme", none, on_day(0))
  _ = ledger.disclose("ann", "acme", date_of(1), on_day(1))
  expect ledger.claim_packet("ann", "globex-1", on_day(each(1, 5000))) fails Refusal.barred_outside(
    "ann",
    "globex",
    "acme",
    none,
  )
  ledger.claim_packet("ann", "acme-1", on_day(1))
}

test "a disclosure needs a known analyst and company, and a day that has begun" {
  var ledger = rival_chain(["ann"])
  now = on_day(10) - 1us
  expect ledger.disclose("eve", "acme", none, now) fails Refusal.unknown_analyst("eve")
  expect ledger.disclose("ann", "acm", none, now) fails Refusal.unknown_company("acm")
  expect ledger.disclose("ann", "acme", date_of(10), now) fails Refusal.future_day(date_of(10))
  expect ledger == rival_chain(["ann"])
  _ = ledger.disclose("ann", "acme", date_of(10), on_day(10))
}

test "a repeated disclosure adds nothing, and an earlier date shortens nothing" {
  var ledger = rival_chain(["ann", "bob", "cat"])
  last_seen = each(none, date_of(10))
  first = ledger.disclose("ann", "acme", last_seen, on_day(20))
  expect ledger.disclose("ann", "acme", last_seen, on_day(30)) == first
  expect ledger.history == [first]

  earlier = ledger.disclose("ann", "acme", date_of(0), on_day(30))
  expect ledger.history == [first, earlier]
  expect ledger.claim_packet("ann", "globex-1", on_day(100)) fails Refusal.barred_outside(
    _, _, _, _,
  )
}

test "a disclosure is recorded for someone who is barred, retired or a last reviewer" {
  var ledger = rival_chain(["ann", "bob", "cat"])
  now = on_day(0)
  ledger.retire("cat")
  ledger.claim_packet("ann", "globex-1", now)
  (analyst, company): (Name, Name) = each(("ann", "acme"), ("bob", "globex"), ("cat", "acme"))
  disclosure = ledger.disclose(analyst, company, each(none, date_of(0), date_of(-500)), now)
  expect ledger.history.size == 2 and ledger.history[1] == disclosure
}

test "a disclosure gives no right to papers, and doesn't keep her from retiring" {
  var ledger = rival_chain(["ann"])
  _ = ledger.disclose("ann", "acme", none, on_day(0))
  expect ledger.check_may_read("ann", "acme-1", on_day(0)) fails Refusal.not_holder("ann", "acme-1")
  ledger.retire("ann")
}

test "a disclosure stops her reading or finishing a rival's packet, but not returning it" {
  var ledger = rival_chain(["ann", "bob", "cat"])
  now = on_day(0)
  ledger.claim_packet("ann", "globex-1", now)
  _ = ledger.disclose("ann", "acme", none, now)
  barred = Refusal.barred_outside("ann", "globex", "acme", none)
  expect ledger.check_may_read("ann", "globex-1", now) fails barred
  expect ledger.close_claim("ann", "globex-1", :finished, now) fails barred
  ledger.close_claim("ann", "globex-1", :returned, now)
}

test "a refusal names a disclosure only if its bar ends last" {
  var ledger = rival_chain(["ann", "bob"])
  ledger.claim_packet("ann", "acme-1", on_day(0))
  ledger.close_claim("ann", "acme-1", :finished, on_day(10) + 1h)
  _ = ledger.disclose("ann", "initech", date_of(9), on_day(20))
  expect ledger.claim_packet("ann", "globex-1", on_day(20)) fails Refusal.barred(
    "ann",
    "globex",
    "acme-1",
    on_day(100) + 1h,
  )
  _ = ledger.disclose("ann", "initech", date_of(10), on_day(20))
  expect ledger.claim_packet("ann", "globex-1", on_day(20)) fails Refusal.barred_outside(
    "ann",
    "globex",
    "initech",
    on_day(101),
  )
}

test "a disclosure of any day reads back as it was saved" (last_seen: time.Date?) {
  var ledger = rival_chain(["ann"])
  _ = ledger.disclose("ann", "acme", last_seen, last_seen?.start_of_day() else on_day(0))
  expect json.decode_saved<Ledger>(json.encode(ledger)) == ledger
}

test "a saved disclosure isn't read if its company is unknown, or its times aren't its day's" {
  var ledger = rival_chain(["ann"])
  _ = ledger.disclose("ann", "acme", date_of(0), on_day(5))
  (right, wrong) = each((`"acme","opened"`, `"acm","opened"`), ("01-02T00", "01-01T00"))
  expect json.try_decode<Ledger>(json.encode(ledger).replace(right, wrong)) is none
}

test "ending her access starts its period, but not before the disclosure began" {
  var ledger = rival_chain(["ann", "bob", "cat"])
  _ = ledger.disclose("ann", "acme", none, on_day(500))
  (ended, until) = each((on_day(510), on_day(600)), (on_day(0), on_day(590)))
  ledger.end_access("ann", "acme", ended)
  expect ledger.claim_packet("ann", "globex-1", until - 1us) fails Refusal.barred_outside(
    "ann",
    "globex",
    "acme",
    until,
  )
  ledger.claim_packet("ann", "globex-1", until)
}

test "only her own ongoing disclosure on that company can be ended, and only once" {
  var ledger = rival_chain(["ann", "bob", "cat"])
  now = on_day(0)
  ledger.claim_packet("ann", "acme-1", now)
  _ = ledger.disclose("ann", "acme", date_of(0), now)
  _ = ledger.disclose("ann", "initech", none, now)
  _ = ledger.disclose("bob", "acme", none, now)
  before = copy ledger
  expect ledger.end_access("ann", "acme", now) fails Refusal.no_access("ann", "acme")
  expect ledger.end_access("eve", "acme", now) fails Refusal.unknown_analyst("eve")
  expect ledger.end_access("ann", "acm", now) fails Refusal.unknown_company("acm")
  expect ledger == before

  ledger.retire("bob")
  ledger.end_access("bob", "acme", now)
  expect ledger.end_access("bob", "acme", on_day(1)) fails Refusal.no_access("bob", "acme")
}

test "access that begins again is a new disclosure, and leaves the old one's dates" {
  var ledger = rival_chain(["ann"])
  _ = ledger.disclose("ann", "acme", none, on_day(0))
  ledger.end_access("ann", "acme", on_day(1))
  _ = ledger.disclose("ann", "acme", none, on_day(2))
  ledger.end_access("ann", "acme", on_day(3))
  expect ledger.history.map(entry => (entry.opened, entry.closed))
    == [(on_day(0), on_day(1)), (on_day(2), on_day(3))]
}

test "a refiled packet keeps its place, and goes by its new company's rivals" {
  var ledger = rival_chain(["ann", "bob"])
  now = on_day(0)
  ledger.claim_packet("ann", "initech-1", now)
  ledger.refile("acme-1", "globex")
  expect ledger.packets.map((name, packet) => "{name} {packet.company}")
    == ["acme-1 globex", "globex-1 globex", "initech-1 initech"]
  expect ledger.claim_packet("ann", "acme-1", now) fails Refusal.barred(_, "globex", _, _)

  ledger.withdraw("globex-1")
  ledger.add_packet("acme-2", "acme")
  expect ledger.claim_packet("bob", "acme-2", now) fails Refusal.last_reviewer("bob", "acme-1")
}

test "only a waiting packet is refiled, and only under a known company" {
  var ledger = rival_chain(["ann", "bob", "cat"])
  now = on_day(0)
  ledger.claim_packet("ann", "acme-1", now)
  match each("held", "finished", "withdrawn") {
    "held" => {}
    "finished" => ledger.close_claim("ann", "acme-1", :finished, now)
    else => {
      ledger.close_claim("ann", "acme-1", :returned, now)
      ledger.withdraw("acme-1")
    }
  }

  before = copy ledger
  expect ledger.refile("acme-1", each("globex", "acme", "globx")) fails Refusal.not_waiting(
    "acme-1"
  )
  expect ledger.refile("acme-2", "globex") fails Refusal.unknown_packet("acme-2")
  expect ledger.refile("globex-1", "acm") fails Refusal.unknown_company("acm")
  expect ledger == before
}

// Ann held "deal" from day 0 to day 10, while it was filed under Hooli, whose rival is Wonka.
fn firm_with_returned_deal() -> Ledger {
  var ledger = rival_chain(["ann", "bob", "cat"])
  ledger.add_company("hooli")
  ledger.add_company("wonka")
  ledger.declare_rivals("hooli", "wonka")
  ledger.add_packet("wonka-1", "wonka")
  ledger.add_packet("deal", "hooli")
  ledger.claim_packet("ann", "deal", on_day(0))
  ledger.close_claim("ann", "deal", :returned, on_day(10))
  ledger
}

test "whoever returned a refiled packet is barred from both companies' rivals, for its own period" {
  var ledger = firm_with_returned_deal()
  ledger.refile("deal", "acme")
  if each(false, true) { ledger.refile("deal", "hooli") }
  expect json.decode_saved<Ledger>(json.encode(ledger)) == ledger

  (packet, company): (Name, Name) = each(("globex-1", "globex"), ("wonka-1", "wonka"))
  expect ledger.claim_packet("ann", packet, on_day(100) - 1us) fails Refusal.barred(
    "ann",
    company,
    "deal",
    on_day(100),
  )
  ledger.claim_packet("ann", packet, on_day(100))
}

test "a claim is recorded once for each company that its packet has had since" {
  var ledger = firm_with_returned_deal()
  ledger.refile("deal", "hooli")
  expect ledger == firm_with_returned_deal()

  ledger.refile("deal", "acme")
  ledger.claim_packet("bob", "deal", on_day(20))
  ledger.close_claim("bob", "deal", :returned, on_day(21))
  companies: List<Name> = ["initech", "acme", "initech", "initech"]
  for company in companies { ledger.refile("deal", company) }
  expect ledger.history.map(entry => "{entry.analyst} {entry.company}")
    == ["ann hooli", "ann acme", "bob acme", "ann initech", "bob initech"]
}

test "a refiling can bar its earlier holder from a packet that she holds now" {
  var ledger = firm_with_returned_deal()
  now = on_day(20)
  ledger.claim_packet("ann", "globex-1", now)
  ledger.refile("deal", "acme")
  expect ledger.check_may_read("ann", "globex-1", now) fails Refusal.barred(_, _, "deal", _)
  ledger.close_claim("ann", "globex-1", :returned, now)
}

test "a saved claim isn't read if its company is unknown, or it's open and isn't its packet's" {
  var ledger = firm_with_returned_deal()
  ledger.claim_packet("bob", "acme-1", on_day(20))
  (right, wrong) =
    each((`"hooli","opened"`, `"hool","opened"`), (`"acme","opened"`, `"hooli","opened"`))
  expect json.try_decode<Ledger>(json.encode(ledger).replace(right, wrong)) is none
}
