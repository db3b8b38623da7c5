# Notes

## Open questions
None.

## What must always hold
1. Nobody is given a company's papers while she holds a rival's, or within the barred period after,
   even from two terminals at once. That's judged as each delivery begins.
2. What an analyst has seen is never forgotten. Returning a packet doesn't erase it.
3. No papers leave the desk until the claim is safely on disk, so a crash can't erase it either.
4. No claim takes away another waiting packet's last eligible reviewer.
5. A claim that breaks none of these rules is granted, and a packet has one holder at a time.
6. A new rivalry's report misses no affected claim, and no work that's left without anyone.
7. An analyst can act only as herself, and can read only the papers that she was given.
8. No command reads or changes a desk that anyone but its officer or root could swap for another.
9. Nobody is given a company's papers while a disclosure on a rival bars her, even if it was recorded
   at another terminal a moment before. That too is judged as each delivery begins.
10. Once reported, a disclosure is never forgotten, even in a crash, and its dates never move.
11. A disclosure's report misses no clash, and no work that's left without anyone.
12. Refiling changes no packet's name, papers or place in the queue, and no other packet's company.
13. Once `refile` has reported, the packet is handed out as its new company's, even after a crash.
14. A packet is never queued with papers missing, or in a desk that doesn't store them.
15. No report misses a barred holder's packet that nobody could take over, or a clash that a refiling
    uncovers.
16. Whoever has held a refiled packet is tied to its new company, and stays tied to the old one too. If
    the two are rivals, she's barred from both.
17. A running command, the service included, keeps to the desk that it began with, or fails. It leaves
    a desk that took that one's place unchanged.
18. A desk that has lost its record is never taken for a new one.

## Other rules
- A bar begins at the claim, and ends one period after she returns or finishes the packet.
- If one analyst is the last eligible reviewer of two rival packets, both claims are refused, and
  `status` calls the packets stuck. The officer has to enroll someone, withdraw a packet, or wait for
  a bar to end.
- Only the loss of a packet's last eligible reviewer is refused, so a claim may leave two packets
  stuck. The program's own choice does that only if every packet open to her would, but an analyst
  who names a packet can do it freely.
- A new rivalry or a disclosure takes no packet back. An analyst who turns out to be tied to two
  rivals keeps her claims, but can't fetch or finish them while she's barred. She or the officer can
  return them. Until then the packet isn't waiting, so a claim may use up its last replacement.
- Neither a return nor a disclosure stops a delivery that's under way. So an analyst who stalls a
  transfer for longer than the period can get the rest of it while she holds a rival's packet.
- A claim isn't dropped if its analyst has hung up. If she presses Ctrl-C while the desk is busy, the
  service may still grant it, and she's barred without having seen the papers.
- The officer can't change a user ID, a rivalry, the period or a date from a clock that ran ahead,
  since that could lift a bar. If Linux gives an analyst's user ID to someone else, the desk takes him
  for her.
- Callers aren't rationed. Any account on the machine can make the service read the ledger, and so
  hold the others up.
- A rivalry goes both ways, doesn't extend to a rival's rivals, and can't be undone. It counts claims
  and disclosures from before it was declared. Declaring it again just repeats the report.
- A bar ends exactly when its period does.
- A period with the unit `m` anywhere in it, even `1h30m`, is a mistake in the command line. For that,
  and for one that can't be read, the message says to give days, such as 180d. Minutes that can't be
  taken for months, as in `6min` or `PT6M`, are accepted.
- If the clock has been set back, the period of a claim or an ongoing disclosure still doesn't start
  before it began.
- A claim counts as exposure once it's saved, even if the papers never arrive.
- An analyst may hold any number of packets, and may claim one that she has returned.
- A packet that already has no eligible reviewer doesn't hold up other claims.
- A claim or a disclosure is affected by a rivalry if it's on either company and still bars rivals.
  It's a conflict if its analyst has such a claim or disclosure on both.
- "Work left without anyone" covers the whole desk. It includes stuck packets. One whose holder is
  barred is listed, with the same reason, exactly if it would be once all such packets were returned.
  A waiting one is judged by the queue as it is, so it isn't stuck over a rival that's still held.
- Each step in the choice of packet breaks the ties that the one before leaves. So step 3 also
  chooses among the companies that an analyst is already tied to. Step 1 looks one claim ahead.
- Only the account that owns a desk can use its files. Even root is refused on another's desk.
- The way to a desk includes the folders that a link or a ".." leads through and, for a relative
  path, the current folder and those above it. A failure names the first place at fault, by its full
  path. A way that can't be examined, such as one through a link in /proc, fails too.
- The desk's own folder can't be writable by others even if it's sticky, its private one is closed to
  them, and a link among its files can't lead out of it. A packet's stored copy can't be a link.
- While the way is unsafe the service keeps running, fails each request and logs the place at fault.
- A desk counts as replaced if its folder or its private one is. So restoring the whole private folder,
  unlike the ledger alone, needs a restart of the service.
- While its desk is moved or replaced the service keeps running, fails each request and logs why. If
  that happens in the instant that it makes its socket, it exits, and may leave a dead one in the other.
- Nothing checks an analyst's own way to the socket, or the way to `--into` or to a packet's folder.
- A desk that has no ledger, or no private folder, is damaged if it has papers or has been changed since
  `init`. Even `init` fails on it. A refusal isn't a change, but a repeat that succeeds is.
- A retired analyst isn't eligible for anything. She can't retire while she holds a packet, and
  enrolling her again brings her back with her history.
- An account belongs to one analyst for good, and an analyst has at most one.
- Only a waiting packet can be withdrawn. A packet's name is never reused, and its stored copy is
  never deleted.
- A packet holds the folders and regular files that were there when it was added. A symbolic link is
  refused. Pipes, sockets and devices are left out, and so is what an unfinished save or delivery
  left behind, such as .partial-tree-of-mine. Modes and times aren't kept.
- During its copy, a packet's folder counts as changed if any file or folder in it gets a new
  modification time. So even a `touch`, a change that's undone or a new pipe fails `add-packet`.
- Papers go into a new folder that only its owner can open, which appears whole or not at all.
- Names are up to 200 of a-z, 0-9, ".", "_" and "-", and start with a letter or a digit.
- Names aren't kept secret from enrolled analysts, since a refusal can name another waiting packet.

## Other rules, for disclosures
- A dated one begins at the start of its day in UTC, and its bar ends one period after that day's end.
  The day can be today, but no later. An ongoing one begins when it's recorded.
- It counts as a claim does for bars, for who is eligible or a last reviewer, and for the choice of
  packet, but doesn't keep her from retiring.
- It's recorded even if she's barred, retired or a last reviewer, and even if its bar is over. One that
  was a mistake can't be removed or corrected.
- Each stands alone, so none shortens or ends another. Repeating one with the same date, or while it's
  ongoing, adds nothing and reports the first again. After `end-access`, `--ongoing` starts a new one.
- If `--last-seen` is given twice in one command, only the last counts, as with any option.
- Clashes go by today's rivalries, even those declared after both bars had ended.
- Disclosures are listed in the order recorded, and not by date. `status` leaves their section out if
  none still bars rivals.
- A refusal gives the bar that ends last, or the newest of those that have no end yet. For a
  disclosure, it names the company that she saw outside the desk.

## Other rules, for refiling
- Each earlier claim on the packet is recorded again under the new company, with its own dates, even if
  its bar is over. The copy counts and is listed as any claim is. Going back to a company that the
  claim already counts for adds nothing.
- It's carried out even if that puts an earlier holder in conflict over a packet that she holds now.
  As with a new rivalry, she keeps it but can't fetch or finish it, and `status` shows the conflict.
- A claim on another packet that was refiled can be among the clashes once for each rival company that
  it counts for, as in `disclose`'s.
- A packet that isn't waiting gets `withdraw`'s refusal, even if the company is its own or is unknown.
