// The command line: what can be asked, what's printed, and the exit codes.
import cli
import error
import io
import settings
import system
import time
import ./bundle
import ./client
import ./desk
import ./ledger { Ledger, UserId, follows_the_rules, is_dated, is_disclosure_of }
import ./names { Name }
import ./periods { GivenPeriod }
import ./refusals { Refusal }
import ./reports
import ./service

// Every save is part of a change, and follows from what that change loaded by the ledger's rules.
claim before desk.save(opened, saved) inside desk.change {
  last desk.load(opened) returned loaded and follows_the_rules(loaded, saved)
}

// The rules are given the clock's time, which is read once the change has its turn.
claim before desk.save(_, saved) inside desk.change {
  last desk.load returned loaded and last Clock.now returned now and is_dated(loaded, saved, now)
}

// Each use of the ledger first checks whose desk it is, and that nobody else could swap it.
claim before desk.load(opened) inside desk.look, desk.change, desk.add_packet {
  desk.check_safe_to_use(opened) returned _
}

// No command writes to the desk in another way, which would get round those rules.
claim never uses files except [
  files.read,
  io.Folder.lock,
  io.Folder.make_folders,
  io.Folder.save_with,
  desk.open,
  desk.create,
  desk.save,
  bundle.create_folder,
  bundle.unpack,
]

claim never uses io.Folder.save_with except [desk.add_packet, desk.create, desk.save]

// Hands out confidential review packets, and keeps each analyst away from rival companies.
data Options {
  desk: cli.File?,  // the desk's folder, if it isn't in REVIEW_DESK
  command: Command,
}

type Command =
  | init(Setup)  // create a desk, whose owner is its officer
  | add_company(company: Name)  // add a company
  | rivals(company: Name, other: Name)  // declare a rivalry, and list what it affects
  | enroll(analyst: Name, Account)  // add an analyst, bring her back, or give her an account
  | retire(analyst: Name)  // stop counting an analyst as a reviewer
  | disclose(analyst: Name, company: Name, Access)  // record what she has seen outside the desk
  | end_access(analyst: Name, company: Name)  // end an ongoing disclosure, and start its period
  | add_packet(packet: Name, company: Name, folder: cli.File)  // queue a copy of a folder
  | refile(packet: Name, company: Name)  // say whose papers a waiting packet really holds
  | withdraw(packet: Name)  // take a waiting packet out of the queue
  | status  // show the companies, analysts and packets
  | serve  // answer analysts at the desk's socket, until SIGTERM
  | claim_packet(packet: Name?, Delivery)  // take a packet, or the one that suits you best
  | fetch(packet: Name, Delivery)  // get another copy of a packet that you hold
  | return_packet(packet: Name, Asker)  // give a packet back unfinished
  | finish(packet: Name, Asker)  // say that a packet's review is done
  | history(Asker)  // list all of your claims and disclosures

data Setup {
  period: GivenPeriod,  // how long a claim bars rivals after it ends, such as 90d
} where period.length > 0s, "--period has to be longer than 0s"

data Account {
  uid: UserId?,  // her Linux user ID
}

data Access {
  last_seen: time.Date?,  // the last day on which she saw the company's papers, in UTC
  ongoing: Bool,          // she still has access to them
} where ongoing == (last_seen is none), "give either --last-seen or --ongoing"

data Asker {
  analyst: Name?,  // the analyst whom the officer acts for
}

data Delivery {
  into: cli.File,  // a new folder for the papers
  analyst: Name?,  // the analyst whom the officer acts for
}

Options is cli.Cli { desk as "--desk FOLDER", command as "COMMAND" }
Command is cli.Cli { claim_packet as "claim", return_packet as "return" }
Setup is cli.Cli { period as "--period TIME" }
Access is cli.Cli { last_seen as "--last-seen YYYY-MM-DD" }
Asker is cli.Cli { analyst as "--for ANALYST" }
Delivery is cli.Cli { into as "--into FOLDER", analyst as "--for ANALYST" }

// Carries out the command, and returns what to print.
fn run(folder: Path, command: Command) -> Text {
  claim before Ledger.refile(_, packet, company) { command == :refile(packet, company) }

  match command {
    :init(setup) => {
      desk.create(folder, setup.period.length)
      ""
    }
    :add_company(company) => change(folder, (edit ledger, _) => {
      ledger.add_company(company)
      ""
    })
    :rivals(company, other) => change(folder, (edit ledger, now) => {
      ledger.declare_rivals(company, other)
      reports.rivalry(ledger, company, other, now)
    })
    :enroll(analyst, account) => change(folder, (edit ledger, _) => {
      ledger.enroll(analyst, account.uid)
      ""
    })
    :retire(analyst) => change(folder, (edit ledger, now) => {
      ledger.retire(analyst)
      reports.gaps(ledger, now)
    })
    :disclose(analyst, company, access) => disclose(folder, analyst, company, access.last_seen)
    :end_access(analyst, company) => change(folder, (edit ledger, now) => {
      ledger.end_access(analyst, company, now)
      ""
    })
    :add_packet(packet, company, papers) => {
      desk.add_packet(desk.open(folder), packet, company, papers.path())
      ""
    }
    :refile(packet, company) => refile(folder, packet, company)
    :withdraw(packet) => change(folder, (edit ledger, _) => {
      ledger.withdraw(packet)
      ""
    })
    :status => reports.status(desk.look(desk.open(folder)), Clock.now())
    :serve => {
      service.serve(folder)
      ""
    }
    :claim_packet(packet, to) =>
      client.collect(folder, to.analyst, :claim_packet(packet), to.into.path())
    :fetch(packet, to) => client.collect(folder, to.analyst, :fetch(packet), to.into.path())
    :return_packet(packet, asker) => client.ask(folder, asker.analyst, :close(packet, :returned))
    :finish(packet, asker) => client.ask(folder, asker.analyst, :close(packet, :finished))
    :history(asker) => client.ask(folder, asker.analyst, :history)
  }
}

// Makes one change to the desk in this folder. `action` returns what to print once it's saved.
fn change<E>(folder: Path, action: fn(edit Ledger, Moment) -> Text fails E) -> Text {
  desk.change(desk.open(folder), action)
}

fn disclose(folder: Path, analyst: Name, company: Name, last_seen: time.Date?) -> Text {
  // There's no report until the disclosure has been saved, even if it's a repeat.
  claim if succeeds {
    last desk.save(_, saved) returned _
      and any entry in saved.history { is_disclosure_of(entry, analyst, company, last_seen) }
  }

  change(folder, (edit ledger, now) => {
    disclosure = ledger.disclose(analyst, company, last_seen, now)
    reports.disclosure(ledger, disclosure, now)
  })
}

fn refile(folder: Path, packet: Name, company: Name) -> Text {
  // There's no report until the packet has been saved as that company's, even if it already was.
  claim if succeeds {
    last desk.save(_, saved) returned _ and saved.packets.get(packet)?.company == company
  }

  // All that it writes is what a save does, the ledger and has-ledger, so no papers change.
  claim never uses files except [files.read, desk.open, io.Folder.lock, desk.save]

  change(folder, (edit ledger, now) => {
    ledger.refile(packet, company)
    reports.refiling(ledger, packet, company, now)
  })
}

const refused: u8 = 1
const misused: u8 = 2
const failed: u8 = 3

fn report(exit_code: u8, message: Str) -> u8 {
  io.report(exit_code, "reviewdesk: {system.unquoted_line(message)}")
}

fn main() -> u8 {
  options = cli.read<Options>("reviewdesk") catch e { return cli.report(e) }
  from_environment = settings.path("REVIEW_DESK") catch e { return report(misused, "{e}") }
  folder = options.desk?.path()
    else from_environment
    else return report(misused, "name the desk's folder with --desk or REVIEW_DESK")

  output = run(folder, options.command) catch e {
    return match e {
      Refusal(refusal) => report(refused, "refused: {refusal.message()}")
      client.Trouble(:refused(why)) => report(refused, "refused: {why}")
      client.Trouble(:not_served(why)) => report(failed, "can't reach the desk's service: {why}")
      client.Trouble(:desk_failed) => report(failed, "the desk failed, and its log says why")
      desk.Fault(fault) => report(failed, fault.message())
      bundle.Problem(problem) => report(failed, problem.message())
      io.Error(cause) => report(failed, cause.unquoted())
      error.Error(cause) => report(failed, cause.operator_message())
    }
  }

  io.with_stdout(print => print(output)) catch e {
    return report(failed, "the command was carried out, but its output was lost: {e}")
  }

  0
}
