# Reviews

## 2027-01-09, of f15a6ec
Three bugs, none of which gave an analyst a rival's papers from the same desk.

### What was tried
All of it was on the built program, under one account.
- README.md's examples, odd periods and dates, both sides of a bar's end, and refiling back and forth.
- Packets with odd file names, 3,000 nested folders and a 4.4 GB file. Odd paths for `--into` and the desk.
  `serve` fails on a relative path of 100 bytes, and says why. A longer absolute one works.
- 300 pairs of rival claims that raced and were killed, and a claim that waited two minutes for the lock.
- A ledger and stored papers that were cut short, lost or linked, a desk that was moved while it was
  served, and a desk inside a packet.
- The service on a desk with 100,000 claims, with 40 callers at once. A claim took 0.3 s with 19 rivals
  for each company, and 1.4 s with 199.

### Bugs, worst first
In each, `papers` is a folder with one file, and REVIEW_DESK is `desk`.

**1. A new rivalry reports no work left without anyone, when two held packets have one replacement
between them.**

    reviewdesk init --period 90d
    reviewdesk add-company acme; reviewdesk add-company globex
    reviewdesk enroll ann; reviewdesk enroll bob
    reviewdesk add-packet acme-1 acme papers; reviewdesk add-packet globex-1 globex papers
    reviewdesk claim acme-1 --for ann --into a; reviewdesk claim globex-1 --for ann --into g
    reviewdesk rivals acme globex

- Right: both packets are listed as stuck. Ann can finish neither, and bob can't review both. SPEC.md
  and rule 6 ask for all such work, and NOTES.md includes a held packet whose holder is in conflict when
  "everyone who is eligible is a rival packet's last reviewer". Bob is that for each.
- Seen: it lists ann's two conflicts, and then "Work left without anyone: none". So does `status`. Once
  ann returns both, which changes nobody's eligibility, `status` calls both stuck and bob is refused
  both. The proof allows this, so README.md now says that each packet is judged alone.

**2. After a desk is replaced, the running service answers the old desk's analysts from the new one.**
NOTES.md gives moving a desk away as the way to start afresh. The first desk has ann enrolled with your
user ID, and packets acme-1 and acme-2.

    reviewdesk serve & sleep 1
    reviewdesk claim acme-1 --into mine
    mv desk old
    reviewdesk init --period 90d; reviewdesk add-company globex
    reviewdesk enroll ann --uid "$(id -u)"; reviewdesk add-packet globex-1 globex papers
    reviewdesk --desk old history
    reviewdesk --desk old claim --into more

- Right: `history` shows acme-1 and the claim gets acme-2, or both fail. A command that names one desk
  mustn't read or change another.
- Seen: "Claims by ann: none", though `--desk old history --for ann` shows that she holds acme-1. The
  claim delivers globex-1 from the new desk, and is recorded only there. Both exit with 0, and nothing
  is logged.

**3. `init` replaces a desk that has lost its ledger, if it had disclosures but no packet yet.**

    reviewdesk init --period 90d; reviewdesk add-company acme; reviewdesk enroll bob
    reviewdesk disclose bob acme --ongoing
    rm desk/private/ledger.json
    reviewdesk status; reviewdesk init --period 90d

- Right: both call the desk damaged. README.md says that `init` "never replaces a desk, even one that
  has lost its ledger", and by rule 10 a disclosure is never forgotten. NOTES.md promises this only of a
  desk that has papers.
- Seen: `status` says "there is no desk at desk". `init` exits with 0 and makes an empty desk, with no
  warning that a record was lost.

### For the owner to decide
Each of these was seen, and could hurt a user, but may be meant.
- **`refile` doesn't report the breach that it uncovers.** Bob returned a packet and now holds one of
  globex's. Refiling the first under globex's rival printed only "Work left without anyone: none". He
  couldn't finish his packet after that, and only `status` showed the conflict.
- **A mistyped `refile` can't be undone** (the open question in NOTES.md). Refiling a returned packet
  under a rival and back barred its reviewer from both companies for the period, and left it with nobody.
- **A disclosure can't say when the access began.** An ongoing one starts when it's recorded. So a board
  seat of many years gets "Clashes: none" for a rival's review whose bar has just ended.
- **`--last-seen 2027-01-08 --last-seen 2020-01-01` records only 2020,** so she isn't barred.
- **The report doesn't count heads.** With three waiting packets of mutual rivals and two analysts,
  `rivals` says that no work is left without anyone. The first claim leaves the other two stuck.
- **A link may lead from the private folder to an open one within the desk.** With ledger.json linked
  into desk/open, of mode 777, commands read and saved it, though anyone could swap it (rule 8). The
  papers folder can be linked likewise. Only the officer could set that up.
- **A copy of the desk in a packet's folder is handed out.** A backup in acme's folder gave bob globex's
  stored papers, with no claim on them. Only the desk itself is refused.
- **Stored papers that are cut short still cost a claim.** The analyst is barred, gets nothing and is
  told to try `fetch`. If they're missing she isn't barred, but a claim that names no packet fails
  whenever that one is the choice.
- **Three gaps that the owner has already accepted are as NOTES.md says.** A claim may use up the last
  replacement for a holder in conflict. A stalled delivery can be finished while she holds a rival's
  packet. A claim is granted after its analyst has hung up.

## 2027-01-09, of c773df6
A second look at the same code, where the review above didn't go. Two more bugs, both in `add-packet`.
Neither gave an analyst a rival's papers.

### What was tried
All of it was on the built program, under one account.
- A packet's folder that was renamed, swapped, emptied or written to while it was being added.
- Two deliveries into one folder, a rival's delivery over what a killed one left, a transfer that stalled
  for 70 s, a limit on file size, closed outputs, and the order of the real syncs and renames.
- 300,000 files, thousands of random file names, names that look like unfinished saves, empty arguments,
  odd user IDs, and names such as `none`, `null` and `help`.
- 4,000 random desks, against a new model written from README.md. The choice of packet, in all five
  steps, and the packets under "Work left without anyone" agreed every time.
- Disclosures while eight callers kept the service busy, and up to 2,000 companies that are all rivals.

### Bugs, worst first
In each, REVIEW_DESK is `desk`, and this has been run. The large file only makes the copy last a while.

    reviewdesk init --period 90d; reviewdesk add-company acme; reviewdesk enroll bob
    mkdir -p in/notes; truncate -s 2G in/a-scan; echo x > in/notes/prices; echo x > in/terms

**1. Papers that are renamed while `add-packet` runs are left out of the packet, with no warning.**

    (sleep 0.3; mv in/notes in/annex; mv in/terms in/terms-final) &
    reviewdesk add-packet acme-1 acme in
    reviewdesk claim acme-1 --for bob --into out; ls out

- Right: the packet has the terms and the prices, under either name, or `add-packet` fails, as it does
  when a file is overwritten while it's read. They were in the folder all along, and NOTES.md says that
  a packet "holds the folders and regular files that were there when it was added".
- Seen: both commands exit with 0, and `out` has only a-scan. Nothing tells the officer or bob, who would
  review the deal without its terms. The packet can't be added again under its name. With 20 files of
  30 MB that were renamed during the copy, 11 arrived.

**2. If the desk is replaced while `add-packet` runs, the new desk gets a packet that has no papers.**
It's set off as bug 2 above is, but without the service, and it's much less likely.

    (sleep 0.3; mv desk old; reviewdesk init --period 90d; reviewdesk add-company acme
      reviewdesk enroll bob) &
    reviewdesk add-packet acme-1 acme in
    reviewdesk claim --for bob --into out

- Right: one desk gets both the packet and its papers, or `add-packet` fails.
- Seen: it exits with 0. The papers are stored in `old`, which doesn't list the packet, and the new desk
  lists it as waiting. The claim fails with "no such file or folder", and the name is used up.

### For the owner to decide
Each of these was seen, and could hurt a user, but may be meant.
- **A rivalry's report doesn't show that someone has worked for both sides, once one bar has ended.** Bob
  held acme's and globex's packets together, finished acme's, and still held globex's a period later.
  `rivals` said only "barred from acme", and he could finish. `disclose` would call such an overlap a clash.
- **A finished packet can't be refiled,** as the ticket asks. So bob, who had finished acme's papers under
  the wrong company, was then given a rival's. README.md doesn't point the officer to `disclose` for this.
- **A packet that has nobody can be kept waiting for ever.** While globex's waited for bob's bar to end,
  each claim that named no packet gave him another of acme's, which started the bar again.
- **A claim that names no packet hands back the one that she has just returned.** Bob got the same packet
  three times running, though two others were waiting.
- **`add-packet` doesn't say when it leaves work without anyone.** With one analyst, adding a rival's
  packet made both stuck, and printed nothing.
- **A file that's still being written is stored cut short.** `add-packet` kept 2 MB of what became 10 MB,
  and exited with 0.
- **Ctrl-C during a delivery leaves confidential papers in a hidden folder,** such as
  .partial-tree-of-mine. It stays if she fetches them again into a folder of another name.
- **In a huge sector, a claim that names no packet can fail at the service.** With 1,000 mutual rivals,
  each with a packet waiting, and two untied analysts, it was stopped after 10 s with "the transfer was cut
  short". With `--for` it took 32 s, or 130 s with 2,000 rivals. With 200 it took under a second, and
  naming the packet took 1.5 s with 1,000. It's not counted as a bug, since no firm is likely to have that many.
- **Three more gaps are as NOTES.md and README.md say.** A mistyped `--uid` can't be corrected, so it
  keeps the wrong account tied to her name. A false socket on an analyst's own way made `finish` exit
  with 0 while she still held the packet. Restoring an old ledger lifted a bar without warning, and let
  `add-packet` overwrite the stored papers of a packet that had been added since.
