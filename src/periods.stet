// The barred period, as an officer types it.
import cli

pub data GivenPeriod { length: Duration }

pub GivenPeriod is Shown {
  fn text(self) -> Text { "{@length.micros()}us" }
}

pub GivenPeriod is FromText {
  misfit = "can't be read, or uses the unit m. Give the period in days, such as 180d"

  fn read(text: Str) -> GivenPeriod? {
    // m means minutes, but an officer who types it is likely to mean months.
    if text.split_in(not_letters).has("m") { return none }

    // time.parse_duration would round off nanoseconds, which a command line refuses.
    parsed = cli.parse<AnyLength>("reviewdesk", ["--length={text}"]) catch _ { return none }
    GivenPeriod { length: parsed.length }
  }
}

data AnyLength { length: Duration }

AnyLength is cli.Cli

const not_letters = ascii_set_where(c => c is not 'a'..='z')
