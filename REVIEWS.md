# Reviews

## 2027-01-09, of f15a6ec
Three bugs, none of which gave an analyst a rival's papers from the same desk.

### What was tried
All of it was on the built program, under one account.
- README.md's examples, odd periods and dates, both sides of a bar's end, and refiling back and forth.
- Packets with odd file names, 3,000 nested folders and a 4.4 GB file. Odd paths for `--into` and the desk.
  `serve` fails on a relative path of 100 bytes, and says why. A longer absolute one works.
- 300 pairs of rival claims that raced and were killed, and a claim that waited two minutes for the lock.
- A ledger and stored papers that were cut short, lost or linked, a desk that was moved while it was
  served, and a desk inside a packet.
- The service on a desk with 100,000 claims, with 40 callers at once. A claim took 0.3 s with 19 rivals
  for each company, and 1.4 s with 199.

### Bugs, worst first
In each, `papers` is a folder with one file, and REVIEW_DESK is `desk`.

**1. A new rivalry reports no work left without anyone, when two held packets have one replacement
between them.**

    reviewdesk init --period 90d
    reviewdesk add-company acme; reviewdesk add-company globex
    reviewdesk enroll ann; reviewdesk enroll bob
    reviewdesk add-packet acme-1 acme papers; reviewdesk add-packet globex-1 globex papers
    reviewdesk claim acme-1 --for ann --into a; reviewdesk claim globex-1 --for ann --into g
    reviewdesk rivals acme globex

- Right: both packets are listed as stuck. Ann can finish neither, and bob can't review both. SPEC.md
  and rule 6 ask for all such work, and NOTES.md includes a held packet whose holder is in conflict when
  "everyone who is eligible is a rival packet's last reviewer". Bob is that for each.
- Seen: it lists ann's two conflicts, and then "Work left without anyone: none". So does `status`. Once
  ann returns both, which changes nobody's eligibility, `status` calls both stuck and bob is refused
  both. The proof allows this, so README.md now says that each packet is judged alone.

**2. After a desk is replaced, the running service answers the old desk's analysts from the new one.**
NOTES.md gives moving a desk away as the way to start afresh. The first desk has ann enrolled with your
user ID, and packets acme-1 and acme-2.

    reviewdesk serve & sleep 1
    reviewdesk claim acme-1 --into mine
    mv desk old
    reviewdesk init --period 90d; reviewdesk add-company globex
    reviewdesk enroll ann --uid "$(id -u)"; reviewdesk add-packet globex-1 globex papers
    reviewdesk --desk old history
    reviewdesk --desk old claim --into more

- Right: `history` shows acme-1 and the claim gets acme-2, or both fail. A command that names one desk
  mustn't read or change another.
- Seen: "Claims by ann: none", though `--desk old history --for ann` shows that she holds acme-1. The
  claim delivers globex-1 from the new desk, and is recorded only there. Both exit with 0, and nothing
  is logged.

**3. `init` replaces a desk that has lost its ledger, if it had disclosures but no packet yet.**

    reviewdesk init --period 90d; reviewdesk add-company acme; reviewdesk enroll bob
    reviewdesk disclose bob acme --ongoing
    rm desk/private/ledger.json
    reviewdesk status; reviewdesk init --period 90d

- Right: both call the desk damaged. README.md says that `init` "never replaces a desk, even one that
  has lost its ledger", and by rule 10 a disclosure is never forgotten. NOTES.md promises this only of a
  desk that has papers.
- Seen: `status` says "there is no desk at desk". `init` exits with 0 and makes an empty desk, with no
  warning that a record was lost.

### For the owner to decide
Each of these was seen, and could hurt a user, but may be meant.
- **`refile` doesn't report the breach that it uncovers.** Bob returned a packet and now holds one of
  globex's. Refiling the first under globex's rival printed only "Work left without anyone: none". He
  couldn't finish his packet after that, and only `status` showed the conflict.
- **A mistyped `refile` can't be undone** (the open question in NOTES.md). Refiling a returned packet
  under a rival and back barred its reviewer from both companies for the period, and left it with nobody.
- **A disclosure can't say when the access began.** An ongoing one starts when it's recorded. So a board
  seat of many years gets "Clashes: none" for a rival's review whose bar has just ended.
- **`--last-seen 2027-01-08 --last-seen 2020-01-01` records only 2020,** so she isn't barred.
- **The report doesn't count heads.** With three waiting packets of mutual rivals and two analysts,
  `rivals` says that no work is left without anyone. The first claim leaves the other two stuck.
- **A link may lead from the private folder to an open one within the desk.** With ledger.json linked
  into desk/open, of mode 777, commands read and saved it, though anyone could swap it (rule 8). The
  papers folder can be linked likewise. Only the officer could set that up.
- **A copy of the desk in a packet's folder is handed out.** A backup in acme's folder gave bob globex's
  stored papers, with no claim on them. Only the desk itself is refused.
- **Stored papers that are cut short still cost a claim.** The analyst is barred, gets nothing and is
  told to try `fetch`. If they're missing she isn't barred, but a claim that names no packet fails
  whenever that one is the choice.
- **Three gaps that the owner has already accepted are as NOTES.md says.** A claim may use up the last
  replacement for a holder in conflict. A stalled delivery can be finished while she holds a rival's
  packet. A claim is granted after its analyst has hung up.
