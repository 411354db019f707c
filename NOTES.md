# Notes

README.md explains the words that are used here. The code's comments cite these rules by number.

## Rules that must always hold

1. The pages that a plant accepts show all of a revision's changes to them, or none. A new opening
   never meets an old continuation.
2. A revision that was reported as published stays published: it's on all of its pages, whatever
   crashes, and every edition that's ordered afterward includes it.
3. A revision that was reported as abandoned, or was refused, is never on any page.
4. A page says just what its revisions wrote, each applied once, however often a message is
   repeated. Pages take the revisions that they share in the same order.
5. Once the servers are up and messages get through, every revision ends up on all of its pages or
   on none, and holds none of them, even if its publisher never comes back.
6. A plant that stays up answers every order, with just the pages that were asked for or with a
   failure. When nothing is going wrong or being revised, it's the pages.
7. When nothing is going wrong and no other revision is in its way, a revision gets published,
   unless it's refused.
8. A correction with `after` only ever lands directly on top of what it names, whatever crashes or
   is repeated. On a page that the named one didn't reach, the story is blank.
9. A correction is only refused if its story really stood at something else: a take other than the
   one that it names, or one that runs on to a page that it has no text for.
10. A story never loses a page. A correction covers all the pages that the story had at that
    correction's line, and its texts go to them in the reading order that the story had there.
11. While its servers are up and hear each other, a refused correction soon stops holding any page,
    with no help from its publisher. That's within 1 s if they hear each other promptly, even if a
    message is lost.
12. A refused correction is reported as refused, however long its publisher was away. But if its
    deciding page times out before word of the refusal can reach it, the report may be either
    `refused` or `abandoned`. That page only hears it from the home page or the publisher: it isn't
    relayed around a cut.

## Other rules that a user would notice

**Corrections**

- Every page starts blank, at version 0. A correction replaces its own story's text, and leaves the
  pages' other stories alone.
- Corrections that want the same page don't queue for it. They retry, in no set order, and of those
  that aren't refused, the last to commit wins.
- A correction doesn't wait for the one that it names. Its turn comes when its request finds the
  story's home page free.
- An abandoned or refused correction isn't sent again. A refusal is final, even if the story later
  comes to stand at what the correction named.
- `after` names a correction and not its words. Two corrections with the same text are different.

**Time and faults**

- A publisher has one revision out at a time, and a plant one order. In a script, the next starts at
  the very moment that the node is up and free.
- Every node ticks each 100 ms while it's up, and sends again whatever hasn't been answered. A
  scripted restart gives it no extra tick.
- A revision is abandoned if it isn't committed within 2 s for each page that it covers, from when
  its deciding page was reserved. While that page's server is down, the time doesn't count, and the
  other reserved pages take no new revisions, though plants can still fetch them.
- A committed revision waits for a server that's down, however long that takes, and so does its
  publisher. Plants may get the revision before it's reported as published.
- A plant reports failure after 5 s on one order, not counting time that it spends down.
- Without a script, a crashed node is down for up to 3 s.
- A crash or a cut drops the messages that would arrive during it, whenever they were sent. One that
  a node sent before it crashed still arrives. One that reaches a crashed node isn't counted as
  lost.
- A message takes at least 1 ms, whatever `--delay` says, and at most 10 ms if it's sent after the
  rush or the script. Those that are already on their way still take their time.

**Input and output**

- With `--nights`, the seed after the largest is the smallest.
- A script is UTF-8, and its lines may be indented. `wait` takes a time as `--rush` does.
- The only hyphen in a name is `-`. Page and node numbers only have the digits 0 to 9.
- Texts are kept as they're spelled, and a page's stories are sorted by their declared spellings.
- A refused correction whose publisher never came back to report it is `orphan abandoned`.
- A night that breaks a rule prints no lines for its script's work.
