// Correcting the company of a packet.
part of ledger

// Says whose papers a waiting packet really holds. Whoever has held it saw that company's papers,
// so her claim is recorded again under that company. The first record stays, or a refiling that was
// itself a mistake would lift a bar.
pub fn Ledger.refile(edit self, name: Name, company: Name) {
  claim succeeds
    == ((old @packets).get(name) is some(was)
      and was.stage is :waiting
      and is_company(old @rivals, company))

  claim if fails or (old @packets).get(name)?.company == company { identical(self, old self) }
  claim if succeeds { @packets.get(name) == Packet { company, stage: :waiting } }

  // Every packet keeps its name and its place, and all that's added is copies of this one's claims.
  claim @packets.keys() == (old @packets).keys()
  claim every other, was in old @packets { other == name or @packets.get(other) == was }
  claim identical(self, Ledger { ..old self, packets: @packets, history: @history })
  claim every at, entry in @history {
    (old @history).get(at) == entry
      or (entry.packet == name and is_carried_over(old self, self, entry))
  }

  // It lifts nobody's bar.
  claim every analyst: Name, other: Name, then: Moment {
    if is_eligible(self, analyst, other, then) { is_eligible(old self, analyst, other, then) }
  }

  // Nobody who has held it is eligible for a new rival until a period after she returned it.
  claim if succeeds and (old @packets).get(name)?.company != company {
    every entry in old @history {
      every rival: Name, then: Moment {
        if entry.packet == name
            and @are_rivals(rival, company)
            and is_eligible(self, entry.analyst, rival, then) {
          entry.closed is some(closed) and then - closed >= @period
        }
      }
    }
  }

  packet = @packets.get(name) else fail Refusal.unknown_packet(name)
  if packet.stage is not :waiting { fail Refusal.not_waiting(name) }
  @check_company(company)
  if packet.company == company { return }

  @history.append(missing_copies(@history.filter(entry => entry.packet == name), company))
  @packets[name] = Packet { company, stage: :waiting }
}

// Returns a copy under this company of each claim that doesn't have one among them yet.
fn missing_copies(claims: [Exposure], company: Name) -> List<Exposure> {
  claim every made in result {
    any entry in claims { made == Exposure { ..entry, company } }
  }

  claim every entry in claims {
    claims.has(Exposure { ..entry, company }) or result.has(Exposure { ..entry, company })
  }

  var recorded = Set.of(claims), copies = List<Exposure>()
  for entry in claims {
    invariant every known in recorded { claims.has(known) or copies.has(known) }

    refiled = Exposure { ..entry, company }
    if recorded.add(refiled) { copies.push(refiled) }
  }

  copies
}
