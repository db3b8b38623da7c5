// Which packet an analyst gets when she names none. README.md gives the order of preference.
part of staffing

// She's one of the reviewers for a waiting packet of this company's.
spec fn is_wanted(ledger: Ledger, name: Str, company: Str, now: Moment) -> Bool {
  has_waiting(ledger, company) and is_eligible(ledger, name, company, now)
}

// The reviewers that a company's waiting packets would have without her. It's none if nothing is
// waiting, or she isn't one of them.
fn Staffing.left_without(self, analyst: Name, company: Str) -> Size? {
  claim (result is not none) == is_wanted(@ledger, analyst, company, @now)
  claim if result is some(left) { left == head_count(@ledger, company, @now) - 1 }

  pool = @pools[company]
  if pool.has_waiting and pool.eligible.has(analyst) { pool.eligible.size - 1 } else { none }
}

spec fn is_fewest_left(fewest: Int?, ledger: Ledger, name: Str, company: Str, now: Moment) -> Bool {
  ledger.rivals.get(company) is some(rivals)
    and (every rival in rivals {
      if is_wanted(ledger, name, rival, now) {
        fewest is some(left) and left < head_count(ledger, rival, now)
      }
    })
    and (fewest is none or any rival in rivals {
      is_wanted(ledger, name, rival, now)
        and fewest is some(left)
        and left == head_count(ledger, rival, now) - 1
    })
}

// The fewest reviewers left for any waiting packet that would lose the analyst if she took on this
// company. It's none if no packet would lose her.
fn Staffing.fewest_left(self, analyst: Name, company: Str) -> Int? {
  claim is_fewest_left(result, @ledger, analyst, company, @now)

  var fewest: Int? = none
  rivals = @ledger.rivals[company]
  for rival in rivals {
    invariant every done in rivals {
      if not _rest.has(done) and is_wanted(@ledger, analyst, done, @now) {
        fewest is some(left) and left < head_count(@ledger, done, @now)
      }
    }

    invariant fewest is none or any done in rivals {
      is_wanted(@ledger, analyst, done, @now)
        and fewest is some(left)
        and left == head_count(@ledger, done, @now) - 1
    }

    left = @left_without(analyst, rival) else continue
    fewest = min(fewest else left, left)
  }

  fewest
}

// What it would cost to give the analyst a company's packet. The fields are compared in order, and
// less is better.
data Cost {
  strands_a_packet: Bool,
  makes_a_new_tie: Bool,
  someone_tied_could_do_it: Bool,
  costs_a_rival_a_reviewer: Bool,

  // The fewest reviewers that such a rival would have left, or 0 if there's no such rival. It's
  // negated because more of them is better.
  scarcity: Int,
}

Cost is Ordered

// Another analyst is tied to the company, and is eligible for it.
spec fn is_covered(ledger: Ledger, name: Str, company: Str, now: Moment) -> Bool {
  any other, _ in ledger.analysts {
    other != name
      and is_tied(ledger, other, company, now)
      and is_eligible(ledger, other, company, now)
  }
}

// Her taking `second` would leave some waiting rival fewer reviewers than `first` would leave any.
spec fn leaves_more(ledger: Ledger, name: Str, first: Str, second: Str, now: Moment) -> Bool {
  ledger.rivals.get(first) is some(of_first)
    and ledger.rivals.get(second) is some(of_second)
    and any scarce in of_second {
      is_wanted(ledger, name, scarce, now) and every rival in of_first {
        not is_wanted(ledger, name, rival, now)
          or head_count(ledger, rival, now) > head_count(ledger, scarce, now)
      }
    }
}

// Steps 2 to 4 of README.md's order, between two companies that she's eligible for.
spec fn is_preferred(ledger: Ledger, name: Str, first: Str, second: Str, now: Moment) -> Bool {
  opaque
  if may_take(ledger, name, first, now) != may_take(ledger, name, second, now) {
    may_take(ledger, name, first, now)
  } else if is_tied(ledger, name, first, now) != is_tied(ledger, name, second, now) {
    is_tied(ledger, name, first, now)
  } else if is_covered(ledger, name, first, now) != is_covered(ledger, name, second, now) {
    is_covered(ledger, name, second, now)
  } else {
    leaves_more(ledger, name, first, second, now)
  }
}

spec fn is_cost(cost: Cost, ledger: Ledger, name: Str, company: Str, now: Moment) -> Bool {
  opaque
  cost.strands_a_packet == is_needed_by_rival(ledger, name, company, now)
    and cost.makes_a_new_tie != is_tied(ledger, name, company, now)
    and cost.someone_tied_could_do_it == is_covered(ledger, name, company, now)
    and cost.scarcity >= -Int.max_value()
    and (cost.costs_a_rival_a_reviewer or cost.scarcity == 0)
    and is_fewest_left(
      if cost.costs_a_rival_a_reviewer { -cost.scarcity } else { none },
      ledger,
      name,
      company,
      now,
    )
}

proof fn cheaper_is_preferred(
  ledger: Ledger,
  name: Name,
  first: Name,
  second: Name,
  a: Cost,
  b: Cost,
  now: Moment,
) {
  require is_eligible(ledger, name, first, now) and is_eligible(ledger, name, second, now)
  require is_cost(a, ledger, name, first, now) and is_cost(b, ledger, name, second, now)
  claim (a < b) == is_preferred(ledger, name, first, second, now)
}

fn Staffing.has_other_tied(self, analyst: Name, company: Str) -> Bool {
  claim result == is_covered(@ledger, analyst, company, @now)

  pool = @pools[company]
  pool.tied.any(other => other != analyst and pool.eligible.has(other))
}

fn Staffing.cost(self, analyst: Name, company: Str) -> Cost {
  claim is_cost(result, @ledger, analyst, company, @now)

  fewest = @fewest_left(analyst, company)
  Cost {
    strands_a_packet: @is_needed_by_rival(analyst, company, :as_it_is),
    makes_a_new_tie: not @pools[company].tied.has(analyst),
    someone_tied_could_do_it: @has_other_tied(analyst, company),
    costs_a_rival_a_reviewer: fewest is not none,
    scarcity: -(fewest else 0),
  }
}

spec fn is_on_offer(ledger: Ledger, name: Str, packet: Packet, now: Moment) -> Bool {
  packet.stage is :waiting and is_eligible(ledger, name, packet.company, now)
}

data Offer { packet: Name, company: Name, cost: Cost }

spec fn is_sound(offer: Offer, ledger: Ledger, name: Str, now: Moment) -> Bool {
  ledger.packets.get(offer.packet) is some(packet)
    and packet.company == offer.company
    and is_on_offer(ledger, name, packet, now)
    and is_cost(offer.cost, ledger, name, offer.company, now)
}

// Returns the oldest waiting packet of each company that the analyst is eligible for, oldest first.
fn Staffing.offers(self, analyst: Name) -> List<Offer> {
  claim every offer in result { is_sound(offer, @ledger, analyst, @now) }
  claim every _, packet in @ledger.packets {
    if is_on_offer(@ledger, analyst, packet, @now) {
      any offer in result { offer.company == packet.company }
    }
  }

  var seen = Set<Name>(), offers = List<Offer>()
  for name, packet in @ledger.packets {
    invariant every offer in offers { is_sound(offer, @ledger, analyst, @now) }
    invariant every done, other in @ledger.packets {
      _rest.has(done) or other.stage is not :waiting or seen.has(other.company)
    }

    invariant every company in seen {
      if is_eligible(@ledger, analyst, company, @now) {
        any offer in offers { offer.company == company }
      }
    }

    company = packet.company
    if packet.stage is :waiting and seen.add(company) and @is_eligible(analyst, company) {
      offers.push(Offer { packet: name, company, cost: @cost(analyst, company) })
    }
  }

  offers
}

// The first company's packet comes before the second's in README.md's order, short of their age.
spec fn comes_first(ledger: Ledger, name: Name, first: Name, second: Name, now: Moment) -> Bool {
  is_first_harmless = is_harmless(ledger, Tie { analyst: name, company: first }, now)
  if is_first_harmless != is_harmless(ledger, Tie { analyst: name, company: second }, now) {
    is_first_harmless
  } else {
    is_preferred(ledger, name, first, second, now)
  }
}

// Returns the cheapest harmless packet, or else the cheapest that the analyst is eligible for, and
// the oldest of equals. If every one would strand another, it still returns one, so that the
// ledger's refusal says why.
pub fn Staffing.best_packet(self, analyst: Name) -> Name {
  claim succeeds == any _, packet in @ledger.packets { is_on_offer(@ledger, analyst, packet, @now) }
  claim if succeeds {
    @ledger.packets.get(result) is some(chosen)
      and is_on_offer(@ledger, analyst, chosen, @now)
      and every _, other in @ledger.packets {
        if is_on_offer(@ledger, analyst, other, @now) {
          not comes_first(@ledger, analyst, other.company, chosen.company, @now)
        }
      }
  }

  @ledger.check_active(analyst)

  // Looking for harm is slow, so it's not part of the cost. Usually the first offer passes.
  offers = @offers(analyst).sorted_by(offer => offer.cost)
  best = offers.first_where(offer => @is_harmless(Tie { analyst, company: offer.company }))
    else offers.first()
    else fail Refusal.nothing_to_claim(analyst)
  prove every offer in offers {
    not comes_first(@ledger, analyst, offer.company, best.company, @now)
  } by {
    cheaper_is_preferred(@ledger, analyst, offer.company, best.company, offer.cost, best.cost, @now)
  }

  best.packet
}
