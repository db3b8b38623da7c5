// The claims and disclosures that a rivalry affects.
part of staffing

// An exposure that bars its analyst from `rival`. It's a conflict if she's tied to that one too.
pub data Affected { entry: Exposure, rival: Name, is_conflict: Bool }

// Returns the binding claims and disclosures on either of two rivals, in the order recorded.
pub fn Staffing.affected_claims(self, first: Name, second: Name) -> List<Affected> {
  claim result.map(found => found.entry) == @ledger.history.filter(entry => {
    (entry.company == first or entry.company == second) and still_binds(@ledger, entry, @now)
  })

  claim every found in result {
    found.rival == (if found.entry.company == first { second } else { first })
      and found.is_conflict == is_tied(@ledger, found.entry.analyst, found.rival, @now)
  }

  var affected = List<Affected>()
  for entry in @ledger.history {
    if (entry.company == first or entry.company == second) and @ledger.is_binding(entry, @now) {
      rival = if entry.company == first { second } else { first }
      affected.push(Affected { entry, rival, is_conflict: @pools[rival].tied.has(entry.analyst) })
    }
  }

  affected
}
