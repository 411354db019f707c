# Notes

## Open questions

- **Does a correction replace whole pages, or one story's text on them?** The spec doesn't say. Here
  it replaces one story's text, and leaves the page's other stories alone. Otherwise two corrections
  that share the front page could undo half of each other.
- **What if two editors correct the same story at once?** Both revisions go out, one after the
  other, in the same order on every page that they share, and the later one wins. Nothing checks
  that the later editor had seen the earlier text.
- **Should an abandoned revision be sent again?** Here it isn't. Its publisher reports it as
  abandoned, and the editors decide.

## Rules that must always hold

1. The pages that a plant accepts show all of a revision's changes to them, or none. A new opening
   never meets an old continuation.
2. A revision that was reported as published stays published: it's on all of its pages, whatever
   crashes, and every edition that's ordered afterward includes it.
3. A revision that was reported as abandoned is never on any page.
4. A page says just what its revisions wrote, each applied once and in order, however often a
   message is repeated.
5. Once the servers are up and messages get through, every revision is finished or abandoned on all
   of its pages, even if its publisher never comes back.
6. A plant that stays up answers every order, with just the pages that were asked for or with a
   failure. When nothing is going wrong or being revised, it's the pages.
7. When nothing is going wrong and no other revision is in its way, a revision gets published.

## Other rules that a user would notice

- Every page starts blank, at version 0.
- A publisher has one revision out at a time, and a plant one order. Each resumes it after a crash.
- Every node ticks each 100 ms while it's up, and sends again whatever hasn't been answered.
- A revision is abandoned if it isn't committed within 2 s for each page that it covers, from when
  its first page was reserved. Time that the first page's server spends down doesn't count.
- While that server is down, the revision's other reserved pages take no new revisions. Plants can
  still fetch them.
- A committed revision waits for a server that's down, however long that takes, and so does its
  publisher. Plants may get the revision before it's reported as published.
- Revisions that wait for the same page aren't served in any set order.
- A plant reports failure after 5 s on one order, not counting time that it spends down.
- In the simulation, a crashed node is down for up to 3 s. A message that reaches it meanwhile is
  dropped, and isn't counted as lost.
- The summary counts as orphans the revisions whose publishers never came back to report them.
