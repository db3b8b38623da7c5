# reviewdesk

Hands out confidential review packets to analysts on a Linux machine. It remembers whose papers each
analyst has seen, bars her from that company's rivals, and keeps someone free for each rival's work.

Build it with `stet build`, which writes tmp/main, and put that on your PATH as `reviewdesk`.

## The officer
Whoever creates a desk is its officer, and no other account can open its files. Put it in a folder
that only the officer or root can write.

    export REVIEW_DESK=$PWD/desk
    mkdir acme globex; echo terms > acme/terms; echo terms > globex/terms

    reviewdesk init --period 90d
    reviewdesk add-company acme
    reviewdesk add-company globex
    reviewdesk enroll ann --uid "$(id -u)"       # her Linux account, which here is yours
    reviewdesk enroll bob                        # no account, so the officer acts for him
    reviewdesk add-packet acme-1 acme acme       # packet, company, and the folder to copy
    reviewdesk add-packet acme-2 acme acme
    reviewdesk add-packet globex-1 globex globex
    reviewdesk claim --for bob --into for-bob    # prints acme-1
    reviewdesk rivals acme globex

The last command prints:

    acme and globex are rivals.
    Affected claims:
      bob  acme-1  held  barred from globex
    Work left without anyone: none

There are also `status`, `withdraw PACKET` and `retire ANALYST`.

## The analysts
The officer runs `serve`, which listens at a Unix socket in the desk. Analysts set the same
REVIEW_DESK, and the kernel tells the service whose account is calling.

    reviewdesk serve & sleep 1

    reviewdesk claim acme-2 --into mine          # refused: ann is the last eligible reviewer for globex-1
    reviewdesk claim --into mine                 # prints globex-1, and puts its papers in mine/
    reviewdesk fetch globex-1 --into again       # another copy, as after a crash
    reviewdesk return globex-1                   # or `finish`, once the review is done
    reviewdesk claim acme-2 --into rival         # refused: ann is barred from acme until ...
    reviewdesk history

    kill $!

If a claim is interrupted, look in `history` before you claim again, since it may have been granted.

A claim that names no packet gets one that isn't refused, in this order of preference:
1. A company that the analyst is already tied to, by a claim that still bars its rivals.
2. A company that has no other eligible analyst tied to it.
3. The one that leaves the most reviewers for the scarcest waiting rival.
4. The oldest packet.

The exit code is 0 for done, 1 for refused, 2 for a mistake in the command line and 3 for a failure.

## What you can rely on
**Proved,** of every change that a command saves, compared with the ledger that it loaded:
- A new claim comes at least a whole period after its analyst gave up any known rival's packet, and
  never while she holds one.
- No claim or rivalry is removed, and the period doesn't change. The only edit to a claim is to
  close it, at a time no earlier than it began.
- Each waiting packet that had an eligible reviewer before a claim still has one after it.
- A packet has at most one holder.

It's also proved that the ledger grants a claim on a waiting packet to any active analyst unless it
would break the first or third rule. And the desk releases a packet's papers only once it has durably
saved a ledger in which that analyst holds the packet.

**Only tested:**
- That commands take turns, by a lock, and that the ledger reads back as it was saved. The tests race
  simulated and real processes, and simulate kills, power cuts and a failing disk.
- That the rules are given the right time and the right analyst, and that the right files arrive.
- That an analyst whom a new rivalry bars can't fetch or finish the packet.
- The choice of packet, a rivalry's affected claims and the work left without anyone, against
  examples and an independent model.
- A desk with 100,000 claims, 2,000 companies and 500 analysts. Each command took under half a second.

**Checked at run time:** the desk's owner and modes, and that the ledger is consistent when it's read.

**Not covered:** The tests run under one account. They check modes and unknown user IDs, but no
second user has tried to get in. Root, the officer and the machine's clock are trusted, and restoring
an old copy of the desk forgets the claims since. Papers that have been delivered can't be taken back.
