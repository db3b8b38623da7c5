const now = Moment.epoch()

// A packet's company is the part of its name before the dash.
fn firm(analysts: [Name], packets: [Name], rivalries: [(Name, Name)]) -> Ledger {
  var ledger = Ledger.new(24h)
  for analyst in analysts { ledger.enroll(analyst, none) }
  for packet in packets {
    company: Name = packet.cut('-').0
    if not ledger.rivals.has(company) { ledger.add_company(company) }
    ledger.add_packet(packet, company)
  }

  for (first, second) in rivalries { ledger.declare_rivals(first, second) }
  ledger
}

test "an analyst gets the company that she's tied to, until the tie ends" {
  var ledger = firm(["ann", "bob"], ["globex-1", "acme-1", "acme-2"], [])
  ledger.claim_packet("ann", "acme-1", now)
  ledger.close_claim("ann", "acme-1", :finished, now)
  expect Staffing(ledger, now + 23h).best_packet("ann") == "acme-2"
  expect Staffing(ledger, now + 24h).best_packet("ann") == "globex-1"
}

test "an untouched analyst isn't spent on a company that already has someone" {
  var ledger = firm(["ann", "bob"], ["acme-1", "acme-2", "globex-1"], [])
  ledger.claim_packet("ann", "acme-1", now)
  expect Staffing(ledger, now).best_packet("bob") == "globex-1"
}

test "a tied analyst doesn't cover a company once she has retired or is barred from it" {
  var ledger = firm(["ann", "bob"], ["acme-1", "acme-2", "globex-1", "initech-1"], [])
  ledger.claim_packet("ann", "acme-1", now)
  ledger.close_claim("ann", "acme-1", :finished, now)
  expect Staffing(ledger, now).best_packet("bob") == "globex-1"

  if each(false, true) {
    ledger.retire("ann")
  } else {
    ledger.claim_packet("ann", "initech-1", now)
    ledger.declare_rivals("acme", "initech")
  }

  expect Staffing(ledger, now).best_packet("bob") == "acme-2"
}

test "of two companies that she's tied to, she gets the one that has nobody else" {
  var ledger = firm(["ann", "bob"], ["acme-1", "acme-2", "acme-3", "globex-1", "globex-2"], [])
  ledger.claim_packet("ann", "acme-1", now)
  ledger.claim_packet("ann", "globex-1", now)
  expect Staffing(ledger, now).best_packet("ann") == "acme-2"
  ledger.claim_packet("bob", "acme-2", now)
  expect Staffing(ledger, now).best_packet("ann") == "globex-2"
}

test "the packet whose scarcest waiting rival keeps the most reviewers comes first" {
  var ledger = firm(
    ["ann", "bob", "cat", "dan"],
    ["acme-1", "globex-1", "scarce-1", "ample-1", "other-1"],
    [("acme", "ample"), ("acme", "scarce"), ("globex", "ample"), ("scarce", "other")],
  )

  // Every packet costs some rival a reviewer, and would leave it three.
  expect Staffing(ledger, now).best_packet("ann") == "acme-1"

  // Dan is now barred from Scarce, so giving Ann Acme would leave it two.
  ledger.claim_packet("dan", "other-1", now)
  expect Staffing(ledger, now).best_packet("ann") == "globex-1"
}

test "a packet that costs no rival a reviewer comes before an older one that does" {
  ledger = firm(["ann", "bob"], ["acme-1", "globex-1", "initech-1"], [("acme", "globex")])
  expect Staffing(ledger, now).best_packet("ann") == "initech-1"
}

test "a packet that she'd be granted comes before any that she'd be refused" {
  var ledger = firm(["ann", "bob"], ["acme-1", "globex-1", "initech-1", "hooli-1", "hooli-2"], [])
  ledger.claim_packet("bob", "initech-1", now)
  ledger.claim_packet("bob", "hooli-1", now)
  ledger.declare_rivals("acme", "globex")
  ledger.declare_rivals("acme", "initech")
  ledger.declare_rivals("globex", "initech")

  // Bob covers Hooli, but Ann is the last reviewer for both Acme and Globex.
  expect Staffing(ledger, now).best_packet("ann") == "hooli-2"
}

test "three analysts cover three rivals, in whatever order they ask" {
  var ledger = firm(
    ["ann", "bob", "cat"],
    ["acme-1", "acme-2", "globex-1", "globex-2", "initech-1"],
    [("acme", "globex"), ("acme", "initech"), ("globex", "initech")],
  )

  analysts = ledger.analysts.keys()
  turns = [each(0..3), each(0..3), each(0..3), 0, 1, 2, 0, 1, 2]
  for turn in turns {
    packet = Staffing(ledger, now).best_packet(analysts[turn]) catch :nothing_to_claim(_) {
      continue
    }

    ledger.claim_packet(analysts[turn], packet, now)
  }

  expect ledger.packets.all((_, packet) => packet.stage is :held(_))
}

test "the choice doesn't leave two rivals stuck with one reviewer, if another packet wouldn't" {
  var ledger = firm(
    ["ann", "bob"],
    ["acme-1", "hooli-1", "globex-1", "initech-1"],
    [("acme", "globex"), ("globex", "initech"), ("initech", "hooli")],
  )

  // Giving Ann both Acme and Hooli would leave Globex and Initech to Bob, who could take neither.
  turns: List<Name> = ["ann", "ann", "bob", "bob"]
  for analyst in turns {
    ledger.claim_packet(analyst, Staffing(ledger, now).best_packet(analyst), now)
  }

  expect ledger.history.map(entry => entry.packet) == ["acme-1", "initech-1", "hooli-1", "globex-1"]
}

test "rival packets that share one last reviewer are stuck" {
  var ledger = firm(["ann"], ["acme-1", "globex-1"], [("acme", "globex")])
  expect Staffing(ledger, now).is_stuck(each("acme", "globex"))
  ledger.enroll("bob", none)
  expect not Staffing(ledger, now).is_stuck("acme")
}

test "there's nothing to choose for a stranger, or from an empty queue" {
  ledger = firm(["ann"], [], [])
  expect Staffing(ledger, now).best_packet("ann") fails Refusal.nothing_to_claim("ann")
  expect Staffing(ledger, now).best_packet("eve") fails Refusal.unknown_analyst("eve")
}
