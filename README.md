# reviewdesk

reviewdesk hands out confidential papers to the analysts who review them, on a Linux machine. Once an
analyst has seen one company's papers, it bars her from that company's rivals for a set period. It also
refuses a claim that would leave another waiting packet with nobody who may review it.

A *packet* is a copy of one folder of a company's papers. The *desk* is the folder that stores the
packets, along with the *ledger*, which records who has seen what. Whoever creates a desk is its
*officer*. An analyst *claims* a packet to get its papers, and holds it until she returns or finishes it.
Her bar begins with the claim, and ends one period after she gives the packet up. Until then she's *tied*
to the company.

## A first desk
Build the program in this folder, and put it on your PATH as `reviewdesk`.

```sh
stet build
ln -sf main tmp/reviewdesk
export PATH="$PWD/tmp:$PATH"
```

The officer creates a desk, and adds the companies, the analysts and the packets. This example uses a
scratch folder, and you play both the officer and Ann.

```sh
cd "$(mktemp -d)"
export REVIEW_DESK="$PWD/desk"
mkdir acme globex; echo terms > acme/terms; echo terms > globex/terms

reviewdesk init --period 90d
reviewdesk add-company acme
reviewdesk add-company globex
reviewdesk enroll ann --uid "$(id -u)"       # Her Linux account is yours.
reviewdesk enroll bob                        # He has no account, so the officer acts for him.
reviewdesk add-packet acme-1 acme acme       # Give the packet's name, its company and the folder.
reviewdesk add-packet acme-2 acme acme
reviewdesk add-packet globex-1 globex globex
reviewdesk claim --for bob --into for-bob    # This prints acme-1, and puts its papers in for-bob/.
reviewdesk rivals acme globex
```

A rivalry counts what was seen before it was declared, so the last command prints this:

```
acme and globex are rivals.
Affected claims:
  bob  acme-1  held  barred from globex
Work left without anyone: none
```

Analysts can't open the desk's files. The officer runs `serve`, which listens at a Unix socket in the
desk. Analysts set the same REVIEW_DESK, and the kernel tells the service whose account is calling.

```sh
reviewdesk serve & sleep 1

reviewdesk claim acme-2 --into mine          # This is refused, as Ann is globex-1's last reviewer.
reviewdesk claim --into mine                 # This prints globex-1, and puts its papers in mine/.
reviewdesk fetch globex-1 --into again       # She can get another copy while she holds it.
reviewdesk return globex-1                   # It waits again. Use `finish` once a review is done.
reviewdesk claim acme-2 --into rival         # This is refused, as she's barred for 90 more days.
reviewdesk history

kill $!
```

The officer can also show the whole desk with `status`, take a packet out of the queue with
`withdraw PACKET`, and stop counting on an analyst with `retire ANALYST`. `reviewdesk --help` lists every
command. The exit code is 0 for done, 1 for refused, 2 for a mistake in the command line and 3 for a
failure.

## Setting up a real desk
Put the desk in an existing folder that analysts can enter. Every folder and link on the way to it, from
the root down, has to belong to the officer or root, and no folder there may be writable by its group or
by others, unless it's sticky like /tmp. Otherwise each use of the desk fails, and names the one at fault.

Give the period in days, since it can't be changed. The unit `m` is refused, as it could be taken for
months. A rivalry and an analyst's user ID can't be changed either.

Leave a packet's folder alone while it's copied. If a file or folder in it appears, goes, is renamed or
changes size, `add-packet` fails and says that the folder changed. Nothing is queued, so run it again.

## Which packet an analyst gets
A claim that names no packet gets one that isn't refused. The program prefers these, in order:
1. One that adds nothing to the work left without anyone, as `status` lists it.
2. A company that the analyst is already tied to, by a claim or a disclosure that still bars its
   rivals.
3. A company that has no other eligible analyst tied to it.
4. The one that leaves the most reviewers for the scarcest waiting rival.
5. The oldest packet.

## What an analyst has seen outside the desk
Only the officer can record this, and it can't be taken back or corrected. Such a *disclosure* ties the
analyst to the company just as a claim does, but gives her no right to its papers. These commands go on
from the first desk.

```sh
reviewdesk disclose bob globex --last-seen 2020-11-30   # Its period starts at that day's end, in UTC.
reviewdesk disclose bob globex --ongoing                # A board seat, say, bars like a held packet.
reviewdesk end-access bob globex                        # This ends it, and starts its period.
```

The second command prints this, with the time of Bob's claim:

```
Disclosed for bob: globex, ongoing
Clashes:
  acme-1  acme  claimed 2027-01-09T09:00:00.000Z  held
Work left without anyone:
  acme-1  nobody is eligible
  acme-2  nobody is eligible
```

A *clash* is a claim or a disclosure of that analyst's on a rival, where each of the two began before the
other's bar ended, however long ago. In `history` and `rivals`, disclosures follow the claims, as
`(outside)`. `status` lists those that still bar rivals.

## A packet that was added under the wrong company
The officer can say whose papers a waiting packet really holds. It keeps its name, its papers and its
place in the queue.

```sh
reviewdesk refile acme-2 globex              # Give the packet, and its real company.
```

That's carried out even if it leaves a packet without anyone. It prints "Clashes", and then "Work left
without anyone". The clashes are the other claims and disclosures that clash with an earlier claim on
this packet, taken as the new company's, each with its analyst's name. To see them again, refile the
packet under the company that it has now.

Anyone who has held and returned the packet saw the new company's papers. So her claim is copied under
that company, with the same dates, and `history` shows both. She stays tied to the old company too,
since `refile` never lifts a bar. Refiling it back doesn't undo the copy, so check the name first.

## What is proved
The proofs cover commands that run to their end, and trust Stet's libraries and the kernel. They go by
what's in the ledger at the time, so a later rivalry, disclosure or refiling can show that an analyst
already has a rival's papers. `stet prove --thorough` checks them.

These are proved of every change that a command saves:
- An analyst gets no new claim while she holds a rival's packet, or for a whole period after she gave
  it up. The same goes for a disclosure on a rival, until a whole period after it ended.
- No claim, disclosure or rivalry is removed, and the period doesn't change. The only edit to a claim
  or an ongoing disclosure is to end it, at a time no earlier than it began. A dated one is never
  edited.
- No analyst is removed. An account stays with its analyst, and isn't given to a second one.
- No packet is removed, and one that's finished or withdrawn stays so. Only `refile` changes a packet's
  company, and only while it waits.
- When a packet is refiled, each earlier claim on it is also on record under the new company, with the
  same dates. Such a copy doesn't count as a new claim in this list.
- A new claim or ongoing disclosure is dated by the clock, after any wait for other commands. A return,
  a finish or an end of access is never backdated. A dated disclosure covers its whole day, which can't
  be in the future.
- Each waiting packet that had an eligible reviewer before a claim still has one after it. She may be
  a rival packet's last reviewer too, and then both packets are stuck.
- A packet has at most one holder.
- The has-ledger file, which shows that the desk has been used, is safely on disk first.

These are proved of papers and accounts:
- A delivery begins only once it's safely on disk that the analyst holds the packet, and only if no
  claim or disclosure bars her from its company. The papers that the desk opens are those stored under
  that packet's name. That they're the folder that was added, and that they arrive, is only tested.
- The service acts as the analyst whose account is calling. Her request changes nobody else's claims,
  and no disclosure, analyst, rivalry or packet's company. That her `history` prints only her own claims
  and disclosures is only tested.
- `disclose` and `refile` report only once the disclosure or the packet's new company is safely on disk.
  `refile` writes nothing but the ledger and has-ledger, so no papers change.

These are proved of how the commands decide. Passing them the right ledger and time, and printing the
answers, is only tested.
- An analyst who hasn't retired is granted a waiting packet unless she's barred from it, or is a waiting
  rival packet's last reviewer. A holder can always return her packet, and can finish it unless she's
  barred.
- A rivalry's affected claims are exactly the claims and disclosures on either company that still bar
  rivals. One is a conflict exactly when its analyst is still tied to both.
- A disclosure is refused only for an unknown analyst or company, or a day after today. It's added
  unless it's a repeat, and nothing else changes. `end-access` ends the analyst's ongoing disclosure on
  that company if there is one, and no other claim or disclosure.
- A disclosure's clashes are exactly as described above. For this it begins on its `--last-seen` day or,
  if it's ongoing, when it's recorded. So a clash with her access before then can be missed.
- A refiling is refused only for an unknown packet or company, or a packet that isn't waiting. A refusal
  changes nothing, and nor does giving the company that the packet already has.
- A refiling lifts no bar, and changes no other packet and no packet's name or place in the queue.
  Whoever has held the packet is barred from the new company's rivals until a period after she returned
  it. That no claim is copied twice is only tested.
- A refiling's clashes are exactly as described above.
- "Work left without anyone" is exactly the waiting packets that no analyst would be granted, and the
  barred holders' packets that none would be granted if all of those were waiting too. That the same
  ones are listed once they're really returned is only tested. The report doesn't count heads, so "none"
  doesn't mean that there are enough analysts for every packet.
- A claim that names no packet gets one if any would be granted, and no other comes before it by steps
  1 to 4. Step 1 goes by a forecast of the claim's effect. That the forecast matches what `status` then
  lists is only tested, and so is step 5.

## What is only tested
`stet test --thorough --scripts` runs the tests. Besides the jobs named above, they check these:
- The lock is held until the save, so that commands take turns, and the ledger reads back as it was
  saved. The tests race simulated and real processes, and simulate kills, power cuts and a failing disk.
- `init` refuses a period in `m`, keeps any other as it's given and never replaces a desk, even one that
  has lost its ledger after a change. Nobody retires while she holds a packet.
- `add-packet` notices a change to its folder, at each point of the copy. A running command keeps out of
  a desk that replaces its own, at each of its file operations.
- Each command does what its name says, in examples. The ledger, the choice and the rows of the rivalry,
  disclosure, refiling and history reports are also compared with an independent model, on six companies
  and up to five analysts.
- The commands work on a desk with 100,000 claims, 2,000 companies and 500 analysts, and then with
  100,000 disclosures too. Each took about half a second or less, even refiling a packet with 100,000
  more claims on it.

The tests run under one real account. Other callers are only simulated, so no second user has tried to
get in.

## What is checked as it runs
The program checks that the ledger is consistent, and that the desk's folder and its private folder are
still the ones that the command opened. It also checks the owners and modes of those, and of the way to
them. It's proved that the folders are checked before each use of the ledger, and again after any wait
for other commands, and that the check stops at the first folder or link that's at fault. That it takes
the same way as Linux does, and follows a link among the desk's files rightly, is only tested.

## Limits
These concern bars and reports:
- A finished packet can't be refiled. If its papers were another company's, use `disclose` to bar its
  reviewer from that company's rivals instead.
- `rivals` shows no conflict once one of the two bars has ended, even if the analyst once held both
  companies' packets together.
- The choice can hand an analyst back a packet that she has just returned. It can also renew the bar that
  keeps another packet waiting for her, by giving her more of its rival's.

These concern papers:
- A backup of the desk inside a packet's folder is handed out with the packet, along with the other
  companies' papers in it. Only the desk itself is refused.
- `add-packet` can only see what changes during its copy, so a file whose writer pauses throughout is
  stored as far as it had got. An edit that keeps both a file's size and its modification time can be
  missed too.
- Stored papers that are cut short still cost a claim, so the analyst is barred and gets nothing. Missing
  ones cost none, but fail each claim that chooses them.
- Papers can't be taken back once their delivery has begun. A delivery that's killed leaves papers in a
  hidden `.partial-tree-of-NAME` folder, beside the folder NAME that was given to `--into`.

These concern trust:
- Root, the officer and the machine's clock are trusted.
- A folder that's opened up just after a check isn't noticed until the next one. A swap that was made
  while it was open isn't noticed once it's closed again, if the desk then passes the checks.
- A link in place of the ledger or the papers' folder only has to stay within the desk, so don't point
  one at a folder that others can use.

These concern speed:
- Among 1,000 mutual rivals, a claim that names no packet takes about ten seconds or more, and the service
  may cut it short. Naming the packet is much quicker.
- A refiling compares each holder's claims on the packet with hers on its rivals. One analyst with 10,000
  of each took half a second, and with 100,000 of each, 45 seconds.

## Recovery
If a claim is interrupted, look in `history` before you claim again, since it may have been granted. If
it was, `fetch` gets the papers.

The first change after `init` leaves an empty file, has-ledger, in the desk's folder. A desk that then
loses its ledger, private/ledger.json, is damaged, and every command fails. Restore the ledger, or move
the whole desk away to start with no history. A desk that loses has-ledger and its papers along with its
ledger can't be told from a new one.

Restoring an old ledger, or an old copy of the desk, forgets the claims, disclosures, refilings and
packets since. After an old ledger is restored, `add-packet` can overwrite a forgotten packet's papers, if
it's given that packet's name.

If you move a desk or put another in its place, restart `serve`. A running command never goes over to
the new desk: it finishes in its own, or fails. Restoring just private/ledger.json needs no restart.

## Upgrading
Restart `serve` when you upgrade. A program from before disclosures, or from before `refile`, calls a desk
that has used them damaged, and leaves it alone. A desk from before has-ledger gets that file at its next
change.
