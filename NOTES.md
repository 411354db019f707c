# Notes

## Open questions

- **Should word of a refusal go around a cut?** Here a correction's first page hears it from the
  home page or the publisher. If it's cut off from both, it times out, and the correction may be
  reported as abandoned, even though one of the pages between them could have passed the word on.

## Rules that must always hold

1. The pages that a plant accepts show all of a revision's changes to them, or none. A new opening
   never meets an old continuation.
2. A revision that was reported as published stays published: it's on all of its pages, whatever
   crashes, and every edition that's ordered afterward includes it.
3. A revision that was reported as abandoned is never on any page.
4. A page says just what its revisions wrote, each applied once, however often a message is
   repeated. Pages take the revisions that they share in the same order.
5. Once the servers are up and messages get through, every revision is finished or abandoned on all
   of its pages, even if its publisher never comes back.
6. A plant that stays up answers every order, with just the pages that were asked for or with a
   failure. When nothing is going wrong or being revised, it's the pages.
7. When nothing is going wrong and no other revision is in its way, a revision gets published,
   unless it's refused.
8. A correction with `after` only ever lands directly on top of what it names, whatever crashes or
   is repeated. On a page that the named one didn't reach, the story is blank. The audit checks this.
9. A refused correction is never on any page, and its story really stood at something else: a take
   other than the one that it names, or one that runs on to a page that it has no text for.
10. A published correction's texts went to the story's pages in the reading order that the story had
    at that correction's line.
11. While its servers are up and hear each other, a refused correction soon stops holding any page,
    with no help from its publisher. That's within 1 s if they hear each other promptly, even if a
    message is lost.
12. A refused correction is reported as refused, however long its publisher was away. It may only be
    reported as abandoned if its time ran out before word could get through between its servers.

## Other rules that a user would notice

- Every page starts blank, at version 0.
- A story never loses a page, and a correction covers all that it had at that correction's line. It
  replaces that story's text, and leaves the pages' other stories alone.
- Corrections that want the same page don't queue for it. They retry, in no set order, and without
  `after` the last to commit wins. But one with fewer pages than the story has reached is refused.
- A correction doesn't wait for the one that it names. Its turn comes when its request finds the
  story's home page free. That's the lowest-numbered page on its `story` line, whatever is added.
- If a refused correction's first page times out before it hears, either report may be made.
- An abandoned or refused correction isn't sent again. A refusal is final, even if the story later
  comes to stand at what the correction named.
- `after` names a correction and not its words. Two corrections with the same text are different.
- A page server's storage is trusted: it keeps everything through a crash.
- A publisher has one revision out at a time, and a plant one order. Each resumes it after a crash.
- Every node ticks each 100 ms while it's up, and sends again whatever hasn't been answered.
- A revision is abandoned if it isn't committed within 2 s for each page that it covers, from when
  its lowest-numbered page was reserved. Time that this page's server spends down doesn't count.
- While that server is down, the revision's other reserved pages take no new revisions. Plants can
  still fetch them.
- A committed revision waits for a server that's down, however long that takes, and so does its
  publisher. Plants may get the revision before it's reported as published.
- A plant reports failure after 5 s on one order, not counting time that it spends down.
- Without a script, a crashed node is down for up to 3 s.
- A message that reaches a crashed node is dropped, and isn't counted as lost. One that the node
  sent before it crashed still arrives.
- A message takes at least 1 ms, whatever `--delay` says, and at most 10 ms if it's sent after the
  rush or the script. Those that are already on their way still take their time.
- With `--nights`, the seed after the largest is the smallest.
- The summary counts as orphans the revisions whose publishers never came back to report them.
- In a script, work starts at the very moment that its node is up and free.
- A scripted restart gives a node no extra tick. It sends again at its next one, within 100 ms.
- A cut goes by when a message would arrive, so one that's sent during it can arrive after the mend.
- A refused correction whose publisher never came back to report it is `orphan abandoned`.
- A script is UTF-8, and its lines may be indented. `wait` takes a time as `--rush` does.
- The only hyphen in a name is `-`. Page and node numbers only have the digits 0 to 9.
- Texts are kept as they're spelled, and a page's stories are sorted by their declared spellings.
- A night that breaks a rule prints no lines for its script's work.
