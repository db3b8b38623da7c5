# Notes

## Open questions
1. **When does the barred period start?** The spec says "once an analyst has opened" the papers.
   Counted from the claim, a slow reviewer could hold two rivals' packets at once. So the bar begins
   at the claim, and ends one period after she returns or finishes the packet.
2. **What if one analyst is the last eligible reviewer of two rival packets?** The spec's refusal
   then forbids both claims. The program keeps to it, and `status` calls such packets stuck. The
   officer has to enroll someone, withdraw a packet, or wait for a bar to end.
3. **Is "enough untouched people" more than one?** Only the loss of a packet's last eligible
   reviewer is refused. The program's own choice tries to leave more, but an analyst who names a
   packet may leave two rival packets with one reviewer between them, as in question 2.
4. **Does a new rivalry take packets back?** No. An analyst who turns out to be tied to both
   companies keeps her claims, but can't fetch or finish them while she's barred. She or the officer
   can return them.

## What must always hold
1. Nobody is given a company's papers while she holds a rival's, or within the barred period after,
   even from two terminals at once.
2. What an analyst has seen is never forgotten. Returning a packet doesn't erase it.
3. No papers leave the desk until the claim is safely on disk, so a crash can't erase it either.
4. No claim takes away another waiting packet's last eligible reviewer.
5. A claim that breaks none of these rules is granted, and a packet has one holder at a time.
6. A new rivalry's report misses no affected claim, and no work that's left without anyone.
7. An analyst can act only as herself, and can read only the papers that she was given.
