// Finds where an analyst has been tied to two rivals at once, for the reports of `disclose` and
// `refile`. Nothing here changes the ledger.
import ./ledger { Exposure, Ledger }
import ./names { Name }

spec fn began_before_bar_ended(ledger: Ledger, entry: Exposure, other: Exposure) -> Bool {
  not (other.closed is some(closed) and entry.opened - closed >= ledger.period)
}

spec fn is_on_rival(ledger: Ledger, entry: Exposure, other: Exposure) -> Bool {
  entry.analyst == other.analyst
    and ledger.rivals.get(entry.company) is some(others)
    and others.has(other.company)
}

spec fn is_clash(ledger: Ledger, entry: Exposure, other: Exposure) -> Bool {
  is_on_rival(ledger, entry, other)
    and began_before_bar_ended(ledger, other, entry)
    and began_before_bar_ended(ledger, entry, other)
}

// It had begun by then, and its bar hadn't ended.
spec fn was_in_force(ledger: Ledger, entry: Exposure, then: Moment) -> Bool {
  entry.opened <= then and not (entry.closed is some(closed) and then - closed >= ledger.period)
}

type ByAnalyst = Map<Name, List<Exposure>>

// Whether the entry clashes with one of its own analyst's in `seen`, taken as this company's. It
// does if it's on a rival, and each of the two began before the other's bar ended.
fn clashes_with_any(ledger: Ledger, entry: Exposure, seen: ByAnalyst, company: Name) -> Bool {
  claim result
    == (seen.get(entry.analyst) is some(hers) and any other in hers {
      is_clash(ledger, Exposure { ..other, analyst: entry.analyst, company }, entry)
    })

  seen.get(entry.analyst) is some(hers)
    and ledger.are_rivals(company, entry.company)
    and hers.any(
      other => ledger.is_binding(entry, other.opened) and ledger.is_binding(other, entry.opened)
    )
}

// Returns her claims and disclosures on the company's rivals that were ever in force along with
// this one, in the order recorded.
pub fn of_disclosure(ledger: Ledger, disclosure: Exposure) -> List<Exposure> {
  claim result == ledger.history.filter(entry => is_clash(ledger, disclosure, entry))

  // No moment at which she was tied to both sides goes unreported.
  claim every entry in ledger.history {
    every then: Moment {
      if is_on_rival(ledger, entry, disclosure)
          and was_in_force(ledger, entry, then)
          and was_in_force(ledger, disclosure, then) {
        result.has(entry)
      }
    }
  }

  var seen = ByAnalyst()
  seen[disclosure.analyst] = [disclosure]
  ledger.history.filter(entry => clashes_with_any(ledger, entry, seen, disclosure.company))
}

// It's not a claim on this packet, and clashes with one that is, taken as this company's.
spec fn is_uncovered(ledger: Ledger, name: Name, company: Name, entry: Exposure) -> Bool {
  entry.packet != name and any seen in ledger.history {
    seen.packet == name and is_clash(ledger, Exposure { ..seen, company }, entry)
  }
}

fn claims_by_analyst(ledger: Ledger, name: Name) -> ByAnalyst {
  claim every analyst, hers in result {
    every seen in hers {
      ledger.history.has(seen) and seen.packet == name and seen.analyst == analyst
    }
  }

  claim every seen in ledger.history {
    if seen.packet == name { result.get(seen.analyst) is some(hers) and hers.has(seen) }
  }

  ledger.history.filter(entry => entry.packet == name).group_by(entry => entry.analyst)
}

// Returns the claims and disclosures that clash with this packet's claims, if its papers are really
// this company's, in the order recorded.
pub fn of_refiling(ledger: Ledger, name: Name, company: Name) -> List<Exposure> {
  claim result == ledger.history.filter(entry => is_uncovered(ledger, name, company, entry))

  // No moment at which she was tied to both its papers and a rival's goes unreported.
  claim every entry in ledger.history {
    every seen in ledger.history {
      every then: Moment {
        if seen.packet == name
            and entry.packet != name
            and entry.analyst == seen.analyst
            and ledger.are_rivals(entry.company, company)
            and was_in_force(ledger, entry, then)
            and was_in_force(ledger, seen, then) {
          result.has(entry)
        }
      }
    }
  }

  claims = claims_by_analyst(ledger, name)
  prove every entry in ledger.history {
    is_uncovered(ledger, name, company, entry)
      == (entry.packet != name and clashes_with_any(ledger, entry, claims, company))
  }

  ledger.history.filter(
    entry => entry.packet != name and clashes_with_any(ledger, entry, claims, company)
  )
}
