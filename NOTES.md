# Notes

## Open questions
None.

## What must always hold
1. Nobody is given a company's papers while a claim or a disclosure on a rival bars her, even one that
   was made at another terminal a moment before. That's judged as each delivery begins.
2. What an analyst has seen is never forgotten, whether she returns the packet or the program crashes.
   No papers leave the desk, and no disclosure is reported, until that's safely on disk. A disclosure's
   dates never move, and a desk that has lost its ledger is never taken for a new one.
3. No claim takes away another waiting packet's last eligible reviewer.
4. A claim that breaks none of these rules is granted, and a packet has one holder at a time.
5. A rivalry's report misses no affected claim, and a disclosure's or a refiling's misses no clash. No
   report misses work that's left without anyone, including a barred holder's packet that nobody could
   take over.
6. An analyst can act only as herself, and can read only the papers that she was given.
7. No command reads or changes a desk that anyone but its officer or root could swap for another. A
   running command, the service included, keeps to the desk that it began with, or fails, and leaves a
   desk that took that one's place unchanged.
8. Once `refile` has reported, the packet is handed out as its new company's, even after a crash, with
   the same name, papers and place in the queue. No other packet's company changes. Whoever has held it
   is tied to both companies, so if the two are rivals, she's barred from both.
9. A packet is never queued with papers missing, or in a desk that doesn't store them.

## Other rules

### Claims and bars
- A claim counts as exposure once it's saved, even if the papers never arrive. If its analyst presses
  Ctrl-C while the desk is busy, the service may still grant it.
- A bar ends at the very moment that its period does. If the clock has been set back, the period still
  doesn't start before the claim or the ongoing disclosure began.
- A refusal gives the bar that ends last, or the newest of those that have no end yet. For a
  disclosure, it names the company that she saw outside the desk.
- An analyst may hold any number of packets.
- A rivalry goes both ways, and doesn't extend to a rival's rivals. Declaring it again just repeats the
  report.
- A new rivalry, disclosure or refiling takes no packet back. A holder whom it bars keeps her claim, and
  `status` shows the conflict. She can't fetch the packet while she's barred, but she or the officer can
  return it. Until then it isn't waiting, so a claim may use up its last replacement.
- Neither a return nor a disclosure stops a delivery that's under way. So an analyst who stalls a
  transfer for longer than the period can get the rest of it while she holds a rival's packet.
- The officer can't correct a date from a clock that ran ahead, since that could lift a bar.

### Work left without anyone, and the choice of packet
- The list covers the whole desk, whichever command prints it.
- If one analyst is the last eligible reviewer of two rival packets, both are listed as stuck. The
  officer has to enroll someone, withdraw a packet, or wait for a bar to end. An analyst who names a
  packet is free to leave two others stuck.
- A barred holder's packet is listed with the reason that it would have once it was returned. A waiting
  one is judged by the queue as it is, so it isn't stuck over a rival that's still held.
- A packet that already has no eligible reviewer doesn't hold up other claims.
- Each step in the choice of packet breaks the ties that the one before leaves. So step 3 also
  chooses among the companies that an analyst is already tied to. Step 1 looks one claim ahead.

### Analysts and names
- A retired analyst isn't eligible for anything. Enrolling her again brings her back with her history.
- An analyst has at most one account. If Linux gives her user ID to someone else, the desk takes him
  for her.
- Names are up to 200 of a-z, 0-9, ".", "_" and "-", and start with a letter or a digit.
- Names aren't kept secret from enrolled analysts, since a refusal can name another waiting packet.

### Packets and papers
- Only a waiting packet can be withdrawn. A packet's name is never reused, and its stored copy is
  never deleted.
- A packet holds the folders and regular files that were there when it was added. A symbolic link is
  refused. Pipes, sockets and devices are left out, and so is what an unfinished save or delivery
  left behind. Modes and times aren't kept.
- During its copy, a packet's folder counts as changed if any file or folder in it gets a new
  modification time. So even a `touch`, a change that's undone or a new pipe fails `add-packet`.
- Papers go into a new folder that only its owner can open, which appears whole or not at all.

### Disclosures
- A dated one begins at the start of its day in UTC. If `--last-seen` is given twice, the last counts.
- A disclosure doesn't keep its analyst from retiring.
- Each stands alone, so none shortens or ends another. Repeating one with the same date, or while it's
  ongoing, reports the first again. After `end-access`, `--ongoing` starts a new one.
- Clashes go by today's rivalries, even those declared after both bars had ended.
- Disclosures are listed in the order recorded, and not by date. `status` leaves their section out if
  none still bars rivals.

### Refiling
- An earlier claim is copied even if its bar is over, but not for a company that it already counts for.
- So a claim on a packet that was refiled can be among a report's clashes once for each rival company
  that it counts for.
- A packet that isn't waiting is refused for that reason, even if the company is its own or is unknown.

### The desk and its service
- A period with the unit `m` anywhere in it, even `1h30m`, is a mistake in the command line. For that,
  and for one that can't be read, the message says to give days, such as 180d. Minutes can be given as
  `6min` or `PT6M`.
- Even root is refused on another account's desk.
- The way to a desk includes the folders that a link or a ".." leads through and, for a relative
  path, the current folder and those above it. A failure gives the full path of the place at fault. A
  way that can't be examined, such as one through a link in /proc, fails too.
- Nothing checks an analyst's own way to the socket, or the way to `--into` or to a packet's folder.
- The desk's own folder can't be writable by others even if it's sticky, its private one is closed to
  them, and a link among its files can't lead out of it. A packet's stored copy can't be a link.
- A desk that has no ledger, or no private folder, is damaged if it has papers or has been changed since
  `init`. A refusal isn't a change, but a repeat that succeeds is.
- A desk counts as replaced if its folder or its private one is. So restoring the whole private folder
  needs a restart of the service.
- While its way is unsafe, or its desk is moved or replaced, the service keeps running, fails each
  request and logs why. If the desk is replaced in the instant that the service makes its socket, it
  exits, and may leave a dead socket in the other desk.
- Callers aren't rationed. Any account on the machine can make the service read the ledger, and so
  hold the others up.
