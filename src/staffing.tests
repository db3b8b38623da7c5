import random
import ./firms { firm }

const now = Moment.epoch()

// Its analysts are a0, a1 and so on, and its companies c0, c1 and so on.
fn numbered_firm(staff_size: Int, size: Int) -> Ledger {
  var ledger = firm(List.filled_by(staff_size, analyst => "a{analyst}"), [], [])
  for company in 0..size { ledger.add_company("c{company}") }
  ledger
}

fn draw_rivalries(edit ledger: Ledger, edit rng: random.Rng, one_in: Int) {
  for company in 0..ledger.rivals.size {
    for other in 0..company {
      if rng.below(one_in) == 0 { ledger.declare_rivals("c{company}", "c{other}") }
    }
  }
}

// Four to seven companies, a third of whose pairs are rivals, and too few analysts for comfort.
fn draw_firm(edit rng: random.Rng) -> Ledger {
  (staff_size, size) = (rng.between(2, 3), rng.between(4, 7))
  var ledger = numbered_firm(staff_size, size)
  draw_rivalries(edit ledger, edit rng, one_in: 3)
  for packet in 0..2 * size { ledger.add_packet("p{packet}", "c{rng.below(size)}") }
  ledger
}

// Half of the packets are claimed before any rivalry is known, so many holders end up barred.
fn draw_firm_with_conflicts(edit rng: random.Rng) -> Ledger {
  (staff_size, size) = (rng.between(2, 4), rng.between(3, 6))
  var ledger = numbered_firm(staff_size, size)
  for packet in 0..rng.between(2, 8) {
    ledger.add_packet("p{packet}", "c{rng.below(size)}")
    if rng.below(2) == 0 { ledger.claim_packet("a{rng.below(2)}", "p{packet}", now) }
  }

  draw_rivalries(edit ledger, edit rng, one_in: 2)
  ledger
}

// Tries the claim on a copy. It's harmless if it's granted, and `status` would list no new packet
// as left without anyone.
fn is_harmless_on_trial(ledger: Ledger, analyst: Name, packet: Name) -> Bool {
  var after = copy ledger
  after.claim_packet(analyst, packet, now) catch _ { return false }
  listed = Staffing(ledger, now).gaps()
  Staffing(after, now).gaps().all((name, _) => listed.has(name))
}

test "an analyst gets the company that she's tied to, until the tie ends" {
  var ledger = firm(["ann", "bob"], ["globex-1", "acme-1", "acme-2"], [])
  ledger.claim_packet("ann", "acme-1", now)
  ledger.close_claim("ann", "acme-1", :finished, now)
  expect Staffing(ledger, now + 23h).best_packet("ann") == "acme-2"
  expect Staffing(ledger, now + 24h).best_packet("ann") == "globex-1"
}

test "an untouched analyst isn't spent on a company that already has someone" {
  var ledger = firm(["ann", "bob"], ["acme-1", "acme-2", "globex-1"], [])
  ledger.claim_packet("ann", "acme-1", now)
  expect Staffing(ledger, now).best_packet("bob") == "globex-1"
}

test "a tied analyst doesn't cover a company once she has retired or is barred from it" {
  var ledger = firm(["ann", "bob"], ["acme-1", "acme-2", "globex-1", "initech-1"], [])
  ledger.claim_packet("ann", "acme-1", now)
  ledger.close_claim("ann", "acme-1", :finished, now)
  expect Staffing(ledger, now).best_packet("bob") == "globex-1"

  if each(false, true) {
    ledger.retire("ann")
  } else {
    ledger.claim_packet("ann", "initech-1", now)
    ledger.declare_rivals("acme", "initech")
  }

  expect Staffing(ledger, now).best_packet("bob") == "acme-2"
}

test "of two companies that she's tied to, she gets the one that has nobody else" {
  var ledger = firm(["ann", "bob"], ["acme-1", "acme-2", "acme-3", "globex-1", "globex-2"], [])
  ledger.claim_packet("ann", "acme-1", now)
  ledger.claim_packet("ann", "globex-1", now)
  expect Staffing(ledger, now).best_packet("ann") == "acme-2"
  ledger.claim_packet("bob", "acme-2", now)
  expect Staffing(ledger, now).best_packet("ann") == "globex-2"
}

test "the packet whose scarcest waiting rival keeps the most reviewers comes first" {
  var ledger = firm(
    ["ann", "bob", "cat", "dan"],
    ["acme-1", "globex-1", "scarce-1", "ample-1", "other-1"],
    [("acme", "ample"), ("acme", "scarce"), ("globex", "ample"), ("scarce", "other")],
  )

  // Every packet costs some rival a reviewer, and would leave it three.
  expect Staffing(ledger, now).best_packet("ann") == "acme-1"

  // Dan is now barred from Scarce, so giving Ann Acme would leave it two.
  ledger.claim_packet("dan", "other-1", now)
  expect Staffing(ledger, now).best_packet("ann") == "globex-1"
}

test "a packet that costs no rival a reviewer comes before an older one that does" {
  ledger = firm(["ann", "bob"], ["acme-1", "globex-1", "initech-1"], [("acme", "globex")])
  expect Staffing(ledger, now).best_packet("ann") == "initech-1"
}

test "a packet that she'd be granted comes before any that she'd be refused" {
  var ledger = firm(["ann", "bob"], ["acme-1", "globex-1", "initech-1", "hooli-1", "hooli-2"], [])
  ledger.claim_packet("bob", "initech-1", now)
  ledger.claim_packet("bob", "hooli-1", now)
  ledger.declare_rivals("acme", "globex")
  ledger.declare_rivals("acme", "initech")
  ledger.declare_rivals("globex", "initech")

  // Bob covers Hooli, but Ann is the last reviewer for both Acme and Globex.
  expect Staffing(ledger, now).best_packet("ann") == "hooli-2"
}

test "three analysts cover three rivals, in whatever order they ask" {
  var ledger = firm(
    ["ann", "bob", "cat"],
    ["acme-1", "acme-2", "globex-1", "globex-2", "initech-1"],
    [("acme", "globex"), ("acme", "initech"), ("globex", "initech")],
  )

  analysts = ledger.analysts.keys()
  turns = [each(0..3), each(0..3), each(0..3), 0, 1, 2, 0, 1, 2]
  for turn in turns {
    packet = Staffing(ledger, now).best_packet(analysts[turn]) catch :nothing_to_claim(_) {
      continue
    }

    ledger.claim_packet(analysts[turn], packet, now)
  }

  expect ledger.packets.all((_, packet) => packet.stage is :held(_))
}

test "the choice doesn't leave two rivals stuck with one reviewer, if another packet wouldn't" {
  var ledger = firm(
    ["ann", "bob"],
    ["acme-1", "hooli-1", "globex-1", "initech-1"],
    [("acme", "globex"), ("globex", "initech"), ("initech", "hooli")],
  )

  // Giving Ann both Acme and Hooli would leave Globex and Initech to Bob, who could take neither.
  turns: List<Name> = ["ann", "ann", "bob", "bob"]
  for analyst in turns {
    ledger.claim_packet(analyst, Staffing(ledger, now).best_packet(analyst), now)
  }

  expect ledger.history.map(entry => entry.packet) == ["acme-1", "initech-1", "hooli-1", "globex-1"]
}

test "the choice leaves no more work without anyone, unless every claim would" (seed: u64) {
  var rng = random.new(seed), ledger = draw_firm(edit rng)
  for _ in 0..20 {
    // A late rivalry can put a holder in conflict, and then her packet needs someone too.
    if rng.below(8) == 0 { ledger.declare_rivals("c0", "c{rng.between(1, 3)}") }

    analyst: Name = "a{rng.below(ledger.analysts.size)}"
    chosen = Staffing(ledger, now).best_packet(analyst) catch :nothing_to_claim(_) { continue }
    expect is_harmless_on_trial(ledger, analyst, chosen)
      == ledger.packets.any((packet, _) => is_harmless_on_trial(ledger, analyst, packet))
    ledger.claim_packet(analyst, chosen, now) catch :last_reviewer(_, _) {}
  }
}

test "returning the packets that their holders can't finish uncovers no gap in them" (seed: u64) {
  var rng = random.new(seed)
  for _ in 0..20 {
    ledger = draw_firm_with_conflicts(edit rng)
    var after = copy ledger, returned = List<Name>()
    for claimed in ledger.history {
      packet = claimed.packet else panic("nothing was disclosed")
      ledger.check_may_read(claimed.analyst, packet, now) catch _ {
        after.close_claim(claimed.analyst, packet, :returned, now)
        returned.push(packet)
      }
    }

    (listed, listed_after) = (Staffing(ledger, now).gaps(), Staffing(after, now).gaps())
    for packet in returned { expect listed.get(packet) == listed_after.get(packet) }
  }
}

test "the choice goes by what status lists, where many holders are barred" (seed: u64) {
  var rng = random.new(seed)
  for _ in 0..20 {
    ledger = draw_firm_with_conflicts(edit rng)
    staffing = Staffing(ledger, now)
    for analyst, _ in ledger.analysts {
      chosen = staffing.best_packet(analyst) catch :nothing_to_claim(_) { continue }
      expect is_harmless_on_trial(ledger, analyst, chosen)
        == ledger.packets.any((packet, _) => is_harmless_on_trial(ledger, analyst, packet))
    }
  }
}

test "rival packets that share one last reviewer are stuck" {
  var ledger = firm(["ann"], ["acme-1", "globex-1"], [("acme", "globex")])
  expect Staffing(ledger, now).is_stuck(each("acme", "globex"), :as_it_is)
  ledger.enroll("bob", none)
  expect not Staffing(ledger, now).is_stuck("acme", :as_it_is)
}

test "there's nothing to choose for a stranger, or from an empty queue" {
  ledger = firm(["ann"], [], [])
  expect Staffing(ledger, now).best_packet("ann") fails Refusal.nothing_to_claim("ann")
  expect Staffing(ledger, now).best_packet("eve") fails Refusal.unknown_analyst("eve")
}

test "a disclosure ties an analyst to its company for the choice, as a claim does" {
  var ledger = firm(["ann", "bob"], ["globex-1", "acme-1", "initech-1"], [])
  _ = ledger.disclose("ann", "acme", none, now)
  _ = ledger.disclose("ann", "globex", none, now)
  _ = ledger.disclose("bob", "globex", none, now)
  ledger.enroll("cat", none)
  expect Staffing(ledger, now).best_packet("ann") == "acme-1"
  expect Staffing(ledger, now).best_packet("cat") == "initech-1"
}
