# pressrun

A simulated cluster that publishes a newspaper's corrections across separate page servers, so that a
print plant never gets a story's new opening with its old continuation. Messages are lost, delayed
and repeated, and any node may crash and restart.

## Running it

    stet build -o tmp/pressrun
    tmp/pressrun --show                         # one night, and the paper as it ends up
    tmp/pressrun --rush 2s --trace              # who did what; --messages adds each message
    tmp/pressrun --lose-publishers --crashes 10 --nights 100
    tmp/pressrun --nights 1000 --loss 30 --repeats 40 --late 15 --crashes 10
    tmp/pressrun --script night.txt             # the desk's own night
    tmp/pressrun --help

A night begins with a rush of made-up corrections and orders, on a faulty network. Then the faults
stop, the cluster has to settle, and each plant has to get the whole paper. An audit watches every
step, and the same options always give the same night. The command exits with 0 if every rule held,
with 1 and the night's seed if one was broken, and with 2 for a bad option or script. A night isn't
failed for abandoning revisions, however many.

## Scripts

`--script` replaces the rush's made-up stories, work and crashes, so `--rush`, `--crashes` and
`--lose-publishers` have no effect. The network's options still do.

    # The publisher dies between pages 1 and 5.
    story flood 1 5
    correct 1 flood after nothing: River rises | Roads are shut
    wait r1.1 1
    crash publisher 1
    wait 2s
    order 1 1 5

Lines run in order, and only `wait` takes time. Blank lines, and those that begin with `#`, are
skipped. A line ends at a line feed, a carriage return, or the two together. A node is `server N`,
`publisher N` or `plant N`.

| Line | What it does |
|-|-|
| `story flood 1 5` | Gives a story its pages, in reading order. |
| `extend flood 6` | Adds a page to the end of the story's reading order, for the corrections on later lines. |
| `correct 2 flood: A \| B` | Gives publisher 2 a correction, with one text for each of the story's pages. |
| `correct 2 flood after r1.1: A \| B` | The same, but it's refused unless the story stands at r1.1. `after nothing` means the blank story. |
| `order 1 5 2` | Has plant 1 order pages 5 and 2. |
| `crash NODE`, `restart NODE` | Takes a node down, or brings it back. |
| `cut NODE NODE`, `mend NODE NODE` | Starts or stops dropping every message that would arrive between the two. |
| `wait 2s` | Lets time pass. |
| `wait r1.1 5` | Waits until page 5 has had that correction, or 60 s at most. |

A story's name has letters and decimal digits of any alphabet, and hyphens. After its first
character it may also have combining marks, and the joiners U+200C and U+200D. Case matters, but
spellings that Unicode calls canonically equivalent are one name, which is printed as its `story`
line spells it.

`extend` changes no page itself, and corrections on earlier lines have no text for the new page. If
a longer correction lands ahead of one of those, the shorter is refused, even without `after`, since
its opening would meet the longer one's ending.

Work for a busy or crashed node waits its turn, and is numbered in script order: r2.1, r2.2, o1.1.
At the script's end the faults stop, links are mended, and all but the crashed publishers restart.
The remaining work is done, and the night closes as usual.

In place of the counts, a night prints a line for each `correct` and `order`. That says `published`,
`abandoned`, `refused`, `accepted` with the edition's pages, or `failed`. If the publisher never
came back, it says `orphan finished`, `orphan abandoned` or `unsent`. The whole script is checked
first, and a mistake prints only an error with its line's number.

## How it works

- **Publishing.** Each page has its own server. A publisher reserves a revision's pages in page
  order, so overlapping revisions take turns and can't deadlock. It then commits on the deciding page,
  and then on the rest. It reports the revision as published once all of them have applied it.
  The deciding page is the lowest-numbered, whatever the story's reading order.
- **Crashes.** The deciding page's server decides the revision, and abandons it if the commit doesn't
  come in time. The other servers ask that one, so a publisher needn't ever come back.
- **Refusing.** A page knows which revision wrote each of its stories, and on how many pages. A
  story's home page is the lowest on its `story` line, so all of its corrections cover it. That
  server refuses a correction, in place of reserving it, if the story doesn't stand at what it
  names, or has outgrown it by standing at a take with more pages. Otherwise the reservation
  keeps the story still until the correction is decided. The home page tells any lower pages of a
  refusal, and the deciding page also asks it at each tick, so freeing them needs no publisher. They
  remember the refusal, for a publisher that missed it.
- **Fetching.** Each version of a page counts the revisions that it has shared with each other page.
  A plant accepts a set when those counts agree for every pair. Until then it asks for the next
  version of each page that's behind, and in the end it reports failure.
- **Cleanup.** A server keeps the current version, the eight before it, and one outcome for each
  publisher.

The nodes' rules are in `publishers.stet`, `servers.stet` and `plants.stet`, under `src/`.
`clusters.stet` joins them, and `simulations.stet` drives that. `scripts.stet` reads a script, and
`playback.stet` plays it.

## What's proved

These hold for any number of nodes, and any order of deliveries, losses, repeats, timeouts and
restarts, given the assumptions in the next section. The largest is that a page server loses nothing
in a crash. `src/promises.stet` states the rules. A revision is a correction that has been sent out,
and a take is the story as one revision wrote it.

The rules marked † also need a story to only ever gain pages. That it does is only tested.

**Editions**

- An accepted edition shows all of a revision's changes to its pages, or none.
- A new opening never meets an old continuation. An edition has one take of a story, on each of its
  pages that the take has a text for, and nothing of that story on the others. †
- An edition has just the pages that were ordered, in that order.

**Revisions**

- A revision that's reported as published is applied on all of its pages, stays so, and is in every
  edition that's ordered afterward. Later revisions may of course replace its text.
- A revision that's reported as abandoned or refused is never applied on any page.
- A revision is only reported as abandoned if its deciding page held it until its time ran out.
- Once a revision is on one page, each of its other pages has it or is reserved for it.
- Each page, on a server or in an edition, says just what its revisions wrote. Those were all
  submitted, each is applied once, and all pages take them in the same order.
- A correction with `after` only lands if what it names is the story's latest take. So of two that
  name the same take, at most one lands. †
- A correction that lands rewrites every page that its story has reached. †
- A correction is only refused if its story's home page shows a take other than the one that it
  names, or a take with more pages than it has.

**Reports and limits**

- A report is about the very order or revision that its node was given. The node keeps that work
  until it reports it, and never reports it twice.
- A plant answers each order within 50 of its ticks, and only reports failure when its time is up.
  That it gets the full 50 is only tested.
- The server of a revision's deciding page holds it for at most 20 of its ticks for each page that it
  covers. The other pages wait for that server's decision, however long it's down.
- No message or crash gives a plant or that server more ticks.
- A server never keeps more than eight old versions.

**Progress.** `src/progress.stet` proves these whatever has happened before, but each for just one
order of events, in which nothing else happens meanwhile.

- If the servers get their ticks and hear each other, every page is freed, and every revision that
  reached a page is abandoned or is on all of its pages. That needs no publisher.
- If the servers hear each other, one tick of each page that's holding a refused revision frees them
  all. That needs no publisher either, and no earlier message has to arrive.
- If no page is reserved and its messages get through, a new revision is reported as published,
  unless it has to be refused.
- If no page is reserved and its messages get through, a new order gets its edition.

That a publisher or plant gets on with the work that it had when it crashed is only tested.

**The verdict.** The audit is shown a server's page after each of its steps, and each report just as
it was made. Whatever it finds fails the night, and a failed night exits with 1. "Every rule held"
is printed only after as many nights as were asked for, each with the audit's closing checks.

## What the proofs assume

- **Nothing is really saved.** There's no disk, and a restart just resets the fields that a node is
  said not to save. A publisher loses how far its revision had got, and a plant loses the pages that
  it had fetched.
- **A page server's restart changes nothing at all.** It's taken to have saved all of its state
  before it sent anything, so a crash only costs it time and messages. That a published revision, or
  a refusal, survives a server's crash is therefore assumed, and is neither proved nor tested. A
  lost or torn write could break any rule.
- A node's step is atomic, and no message is forged or corrupted.
- Nothing panics. That's proved of the code in the three nodes' files, unless a 64-bit counter runs
  out. The rest is checked at run time, including the counts in a version, that a message's
  recipient exists, and that work only goes to an idle node. The proofs say nothing about a step
  that fails one of those checks.

## What's only tested

- That a story only gains pages: its corrections have one home page, and each has all the pages of
  any that's no longer. The newsroom and the script's reader see to that, and the nodes only count
  pages. The rules marked † rest on this.
- That a correction's texts are paired with its story's pages in the reading order at its line.
- That a refusal frees its pages within 1 s, and is reported as one by a publisher that comes back.
  That's tried with each one message lost, and with the refusal just before the timeout.
- Reading a script, playing it, and the lines that are printed for it. Generated scripts are played
  on faulty networks, with the audit watching.
- That revisions get published despite faults and each other, and that a publisher that's up then
  gets to make its report.
- That the cluster settles in other orders of events, and that a plant gets a matching set while
  pages are being revised. That's tried on scripted crashes, generated schedules and simulated
  nights.
- That cleanup drops the oldest version, and that a plant that wants it gets the next one.
- That the audit is told of each revision and order, and judges rightly. It's given each kind of
  broken rule by hand, and compared with plain definitions of torn and stale editions, and of pages
  that disagree on an order.
- That a night fails if it doesn't settle. That's tried on nights that were tampered with.
- That the simulated faults really happen, and all of the command's options and output.
- That a night's time grows in step with its pages and its plants, and that a wait takes no longer
  with long texts.
