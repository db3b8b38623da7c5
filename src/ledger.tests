import json

const day = 24h

// Acme and Globex are rivals, and so are Globex and Initech. Each has one packet.
fn firm(analysts: [Name]) -> Ledger {
  var ledger = Ledger.new(90 * day)
  companies: List<Name> = ["acme", "globex", "initech"]
  for company in companies {
    ledger.add_company(company)
    ledger.add_packet("{company}-1", company)
  }

  ledger.declare_rivals("acme", "globex")
  ledger.declare_rivals("globex", "initech")
  for analyst in analysts { ledger.enroll(analyst, none) }
  ledger
}

test "a rivalry goes both ways, but doesn't spread to a rival's rivals" {
  ledger = firm([])
  expect ledger.are_rivals("acme", "globex") and ledger.are_rivals("globex", "acme")
  expect not ledger.are_rivals("acme", "initech")
}

test "a misspelled company is refused" {
  var ledger = firm([])
  expect ledger.declare_rivals("acme", "globx") fails Refusal.unknown_company("globx")
  expect ledger.declare_rivals("acm", "globex") fails Refusal.unknown_company("acm")
  expect ledger.add_packet("x", "globx") fails Refusal.unknown_company("globx")
  expect ledger.declare_rivals("acme", "acme") fails Refusal.own_rival("acme")
  expect ledger == firm([])
}

test "a name or an account can't be used twice" {
  var ledger = firm([])
  ledger.enroll("ann", 1001)
  expect ledger.add_company("acme") fails Refusal.company_exists("acme")
  expect ledger.add_packet("acme-1", "globex") fails Refusal.packet_exists("acme-1")
  expect ledger.enroll("ann", none) fails Refusal.analyst_exists("ann")
  expect ledger.enroll("anna", 1001) fails Refusal.account_taken(1001, "ann")
  expect ledger.analyst_with_uid(1001) == "ann" and ledger.analyst_with_uid(1002) is none
}

test "a saved ledger with a one-sided rivalry isn't read" {
  saved = json.encode(firm(["ann"]))
  expect json.decode_saved<Ledger>(saved) == firm(["ann"])
  expect json.try_decode<Ledger>(saved.replace(`"acme":["globex"]`, `"acme":[]`)) is none
}
