// What an analyst can ask of the desk, and how it answers.
import ./desk { Papers }
import ./ledger { Outcome }
import ./names { Name }
import ./reports
import ./staffing { Staffing }

// A claim that names no packet leaves the choice to the desk.
pub type Request = claim_packet(Name?) | fetch(Name) | close(Name, Outcome) | history

pub data Answer { text: Text, papers: Papers? = none }

pub fn answer(folder: Path, analyst: Name, request: Request) -> Answer {
  match request {
    :claim_packet(wanted) => {
      papers = desk.hand_out(folder, analyst, (edit ledger, now) => {
        packet = wanted else Staffing(ledger, now).best_packet(analyst)
        ledger.claim_packet(analyst, packet, now)
        packet
      })

      Answer { text: "{papers.packet}\n", papers }
    }
    :fetch(packet) => Answer {
      text: "",
      papers: desk.hand_out(folder, analyst, (edit _, _) => packet),
    }
    :close(packet, outcome) => {
      desk.change(folder, (edit ledger, now) => ledger.close_claim(analyst, packet, outcome, now))
      Answer { text: "" }
    }
    :history => Answer { text: reports.history(desk.look(folder), analyst, Clock.now()) }
  }
}
