# Notes

## Open questions

- **Must a correction cover every page that its story is on?** Here it needn't, and a page that it
  leaves out keeps its text. So if a story moves from pages 1 and 4 to pages 1 and 5, the old
  continuation is still printed on page 4, unless the editors correct that page too. The command's
  stories never move. The alternative is to refuse such a correction, which also refuses a fix to
  just the opening.
- **Can a page server's storage be trusted?** Here a server keeps everything through a crash, and
  no disk is simulated. It can spare its old versions, but a server that loses its latest version,
  its reservation or its outcomes breaks the rules. The alternative is to simulate a disk that
  fails, and keep copies of each page on other servers.
- **Should revisions that want the same page queue for it?** Here they retry, in no set order. With
  200 publishers on 20 pages, about 1 in 200 is abandoned though nothing is faulty, and the messages
  grow with the square of the publishers. The alternative is a saved queue on each server.
- **Does a correction replace whole pages, or one story's text on them?** The spec doesn't say. Here
  it replaces one story's text, and leaves the page's other stories alone. Otherwise two corrections
  that share the front page could undo half of each other.
- **What if two editors correct the same story at once?** Both revisions go out, one after the
  other, in the same order on every page that they share, and the later one wins. Nothing checks
  that the later editor had seen the earlier text.
- **Should an abandoned revision be sent again?** Here it isn't. Its publisher reports it as
  abandoned, and the editors decide.

## Rules that must always hold

1. The pages that a plant accepts show all of a revision's changes to them, or none. A new opening
   never meets the old continuation that its revision replaced.
2. A revision that was reported as published stays published: it's on all of its pages, whatever
   crashes, and every edition that's ordered afterward includes it.
3. A revision that was reported as abandoned is never on any page.
4. A page says just what its revisions wrote, each applied once, however often a message is
   repeated. Pages take the revisions that they share in the same order.
5. Once the servers are up and messages get through, every revision is finished or abandoned on all
   of its pages, even if its publisher never comes back.
6. A plant that stays up answers every order, with just the pages that were asked for or with a
   failure. When nothing is going wrong or being revised, it's the pages.
7. When nothing is going wrong and no other revision is in its way, a revision gets published.

## Other rules that a user would notice

- Every page starts blank, at version 0.
- A publisher has one revision out at a time, and a plant one order. Each resumes it after a crash.
- Every node ticks each 100 ms while it's up, and sends again whatever hasn't been answered.
- A revision is abandoned if it isn't committed within 2 s for each page that it covers, from when
  its first page was reserved. Time that the first page's server spends down doesn't count.
- While that server is down, the revision's other reserved pages take no new revisions. Plants can
  still fetch them.
- A committed revision waits for a server that's down, however long that takes, and so does its
  publisher. Plants may get the revision before it's reported as published.
- A plant reports failure after 5 s on one order, not counting time that it spends down.
- In the simulation, a crashed node is down for up to 3 s. A message that reaches it meanwhile is
  dropped, and isn't counted as lost.
- A message takes at least 1 ms, whatever `--delay` says, and at most 10 ms if it's sent after the
  rush. Those that are already on their way still take their time.
- With `--nights`, the seed after the largest is the smallest.
- The summary counts as orphans the revisions whose publishers never came back to report them.
