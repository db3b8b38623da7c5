const start = Moment.epoch()

// Ann has seen both companies, and Bob only Acme, before they turn out to be rivals.
fn merger_talks() -> Ledger {
  var ledger = Ledger.new(24h)
  ledger.add_company("acme")
  ledger.add_company("globex")
  ledger.enroll("ann", 1001)
  ledger.enroll("bob", none)
  ledger.add_packet("acme-1", "acme")
  ledger.add_packet("acme-2", "acme")
  ledger.add_packet("globex-1", "globex")
  ledger.add_packet("globex-2", "globex")
  ledger.claim_packet("ann", "acme-1", start)
  ledger.close_claim("ann", "acme-1", :finished, start + 1h)
  ledger.claim_packet("ann", "globex-1", start + 2h)
  ledger.claim_packet("bob", "acme-2", start + 2h)
  ledger.declare_rivals("acme", "globex")
  ledger
}

test "a new rivalry lists the affected claims and the work left without anyone" {
  expect rivalry(merger_talks(), "acme", "globex", start + 3h) == """
    acme and globex are rivals.
    Affected claims:
      ann  acme-1    bars rivals until 1970-01-02T01:00:00.000Z  CONFLICT: also tied to globex
      ann  globex-1  held                                        CONFLICT: also tied to acme
      bob  acme-2    held                                        barred from globex
    Work left without anyone:
      globex-1  nobody is eligible
      globex-2  nobody is eligible

    """
}

test "a packet whose holder is in conflict is listed if nobody may take it over" {
  var ledger = Ledger.new(24h)
  ledger.add_company("acme")
  ledger.add_company("globex")
  ledger.enroll("ann", none)
  ledger.enroll("bob", none)
  ledger.add_packet("acme-1", "acme")
  ledger.add_packet("globex-1", "globex")
  ledger.claim_packet("ann", "acme-1", start)
  ledger.claim_packet("ann", "globex-1", start)
  ledger.close_claim("ann", "globex-1", :returned, start)
  ledger.declare_rivals("acme", "globex")

  // Ann can't finish acme-1, and Bob would be refused it, as the last reviewer for globex-1.
  expect gaps(ledger, start) == """
    Work left without anyone:
      acme-1  stuck: everyone eligible is a rival packet's last reviewer

    """

  ledger.enroll("cat", none)
  expect gaps(ledger, start) == "Work left without anyone: none\n"
}

test "a claim whose bar has ended isn't affected, but stays in the history" {
  expect rivalry(merger_talks(), "acme", "globex", start + 25h) == """
    acme and globex are rivals.
    Affected claims:
      ann  globex-1  held  barred from acme
      bob  acme-2    held  barred from globex
    Work left without anyone: none

    """
  expect history(merger_talks(), "ann", start + 25h) == """
    Claims by ann:
      acme-1    acme    claimed 1970-01-01T00:00:00.000Z  bar ended 1970-01-02T01:00:00.000Z
      globex-1  globex  claimed 1970-01-01T02:00:00.000Z  held

    """
}

test "the status shows the whole desk" {
  expect status(merger_talks(), start + 3h) == """
    Barred period: 1 day
    Companies:
      acme    1 eligible  rivals: globex
      globex  0 eligible  rivals: acme
    Analysts:
      ann  uid 1001
      bob  no account
    Packets:
      acme-1    acme    finished
      acme-2    acme    held by bob
      globex-1  globex  held by ann, in CONFLICT
      globex-2  globex  waiting
    Work left without anyone:
      globex-1  nobody is eligible
      globex-2  nobody is eligible

    """
}

// The disclosures are recorded before Ann's last claim, and not in the order of their dates.
fn outside_work() -> Ledger {
  var ledger = Ledger.new(24h)
  ledger.add_company("acme")
  ledger.add_company("globex")
  ledger.enroll("ann", none)
  ledger.enroll("bob", none)
  ledger.add_packet("globex-1", "globex")
  _ = ledger.disclose("ann", "acme", time.date(start), start + 1h)
  _ = ledger.disclose("bob", "globex", none, start + 1h)
  _ = ledger.disclose("ann", "globex", time.date(start - 48h), start + 1h)
  ledger.claim_packet("ann", "globex-1", start + 2h)
  ledger.declare_rivals("acme", "globex")
  ledger
}

test "a history has her own disclosures after her claims, in the order recorded" {
  expect history(outside_work(), "ann", start + 3h) == """
    Claims by ann:
      globex-1   globex  claimed 1970-01-01T02:00:00.000Z  held
      (outside)  acme    last seen 1970-01-01              bars rivals until 1970-01-03T00:00:00.000Z
      (outside)  globex  last seen 1969-12-30              bar ended 1970-01-01T00:00:00.000Z

    """
  expect history(outside_work(), "bob", start + 3h)
    == "Claims by bob:\n  (outside)  globex  since 1970-01-01T01:00:00.000Z  ongoing\n"
}

test "a new rivalry lists the disclosures that still bar rivals, and counts them as conflicts" {
  expect rivalry(outside_work(), "acme", "globex", start + 3h) == """
    acme and globex are rivals.
    Affected claims:
      ann  globex-1   held                                        CONFLICT: also tied to acme
      ann  (outside)  bars rivals until 1970-01-03T00:00:00.000Z  CONFLICT: also tied to globex
      bob  (outside)  ongoing                                     barred from acme
    Work left without anyone: none

    """
}

test "a disclosure's report has her clashing claims before her clashing disclosures" {
  var ledger = outside_work()
  entry = ledger.disclose("ann", "acme", time.date(start - 24h), start + 3h)
  ledger.add_company("initech")
  ledger.add_packet("initech-1", "initech")
  ledger.claim_packet("ann", "initech-1", start + 3h)
  ledger.declare_rivals("acme", "initech")
  expect disclosure(ledger, entry, start + 4h) == """
    Disclosed for ann: acme, bars rivals until 1970-01-02T00:00:00.000Z
    Clashes:
      globex-1   globex   claimed 1970-01-01T02:00:00.000Z  held
      initech-1  initech  claimed 1970-01-01T03:00:00.000Z  held
      (outside)  globex   last seen 1969-12-30              bar ended 1970-01-01T00:00:00.000Z
    Work left without anyone: none

    """
}

test "the status lists the disclosures that still bar rivals, if there are any" {
  var ledger = outside_work()
  expect status(ledger, start + 3h).ends_with("""
    Packets:
      globex-1  globex  held by ann, in CONFLICT
    Disclosures:
      ann  acme    bars rivals until 1970-01-03T00:00:00.000Z
      bob  globex  ongoing
    Work left without anyone: none

    """)

  ledger.end_access("bob", "globex", start + 24h)
  expect status(ledger, start + 48h)
    .ends_with("Packets:\n  globex-1  globex  held by ann\nWork left without anyone: none\n")
}
