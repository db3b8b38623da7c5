import ./firms { date_of, on_day, rival_chain }

// Ann holds Globex's packet from `opened` to `closed`. Her disclosure covers days 200 to 291.
fn clashes_with_claim(opened: Moment, closed: Moment?) -> Bool {
  var ledger = rival_chain(["ann", "bob", "cat"])
  ledger.claim_packet("ann", "globex-1", opened)
  if closed is some(then) { ledger.close_claim("ann", "globex-1", :finished, then) }
  disclosure = ledger.disclose("ann", "acme", date_of(200), on_day(5000))
  of_disclosure(ledger, disclosure) == [ledger.history[0]]
}

test "a clash needs each to begin before the other's bar ends, however long ago" {
  expect not clashes_with_claim(on_day(0), on_day(110))
  expect clashes_with_claim(on_day(0), on_day(110) + 1us)
  expect clashes_with_claim(on_day(0), none)
  expect clashes_with_claim(on_day(291) - 1us, each(none, on_day(300)))
  expect not clashes_with_claim(on_day(291), each(none, on_day(300)))
}

test "only her own claims and disclosures on rivals clash" {
  var ledger = rival_chain(["ann", "bob", "cat"])
  now = on_day(100)
  ledger.claim_packet("ann", "acme-1", now)
  ledger.claim_packet("ann", "initech-1", now)
  ledger.claim_packet("bob", "globex-1", now)
  _ = ledger.disclose("ann", "globex", date_of(9), now)
  rival = ledger.disclose("ann", "globex", date_of(10), now)
  disclosure = ledger.disclose("ann", "acme", none, now)
  expect of_disclosure(ledger, disclosure) == [rival]
}
