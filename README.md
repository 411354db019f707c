# pressrun

A newspaper story often opens on the front page and continues inside, and each page is kept by a
server of its own. Editors' corrections go out through publishers while print plants are fetching
the pages, so a plant could end up with a story's new opening and its old continuation.

This program holds the rules that publishers, page servers and plants follow so that this never
happens. It runs them as a simulated cluster, in which messages are lost, delayed and repeated, and
any node may crash and restart. You can use it to try the rules on made-up work, or to rehearse a
night that you've written yourself.

## The words that it uses

- A **correction** is a new text for one story, on each of that story's pages.
- A **revision** is a correction that a publisher has sent out. Publisher 2's first one is r2.1.
- A **take** is a story as one revision wrote it. The story *stands at* its latest take.
- An **order** is a plant's request for some pages, and an **edition** is the set that it accepts.
  Plant 1's second order is o1.2.
- A **version** is a page as it stood after some revision. Page 5 after two of them is `page 5 v2`.
- A revision is **published** once all of its pages have it, and **abandoned** if its time ran out.
  It's **refused** if its story doesn't stand at the take that its editor worked from, or has run on
  to a page that it has no text for.
- An **orphan** is a revision whose publisher crashed and never came back to report it. The servers
  finish it or give it up by themselves.
- A **night** is one run of the cluster, in simulated time. Each node acts on the messages that it
  gets, and at each **tick** of its own clock.

## Running it

Build the program with `stet build -o tmp/pressrun`, and run it with no options to simulate a night.

    $ tmp/pressrun
    revisions  193 published, 0 abandoned
    editions   168 accepted, 0 failed, 71 requests for a page that was behind
    messages   6407 sent, 663 lost, 554 repeated
    crashes    12
    every rule held

The night begins with a rush of made-up corrections, orders and crashes, on a faulty network. Then
the faults stop, the cluster has to settle, and each plant has to get the whole paper. An audit
watches every step for a broken rule, and NOTES.md lists the rules. A night isn't failed for
abandoning revisions, however many. The same options always give the same night.

Here are some other ways to run it, and `--help` lists all the options.

    tmp/pressrun --show                 # Print the paper as it ends up.
    tmp/pressrun --rush 2s --trace      # Print who did what. --messages adds each message.
    tmp/pressrun --lose-publishers --crashes 10 --nights 100
    tmp/pressrun --nights 1000 --loss 30 --repeats 40 --late 15 --crashes 10

The command exits with 0 if every rule held. If one was broken, it prints the night's seed and exits
with 1. It exits with 2 for a bad option or script, and with 101 if its output can't be written. If
the reader of a pipe stops early, as `head` does, it ends quietly with 141.

## Writing a script

A script gives a night its stories, work and crashes, in place of the rush. Save this as night.txt.

    # The publisher dies once page 1 has its second correction, and before page 5 does.
    story flood 1 5
    correct 1 flood: River rises | Roads are shut
    wait 2s
    correct 1 flood after r1.1: River bursts banks | Town is cut off
    wait r1.2 1
    crash publisher 1
    order 1 1 5
    wait 10s

Then play it. The servers finish the dead publisher's revision, and the plant gets all of it.

    $ tmp/pressrun --script night.txt
    r1.1 published
    r1.2 orphan finished
    o1.1 accepted
      page 1 v2
        flood: River bursts banks
      page 5 v2
        flood: Town is cut off
    every rule held

**A script's faults stop at its last line, so it needs a closing `wait` for its last work to meet
them.** When the script ends, the network becomes healthy, links are mended, and every crashed node
but a publisher restarts. The remaining work is then done, and the night closes as usual. So a
correction for a crashed server is simply published if no `wait` follows it.

With a script, `--rush`, `--crashes` and `--lose-publishers` have no effect. The network's options
still do.

Lines run in order, and only `wait` takes time. Blank lines, and those that begin with `#`, are
skipped. A line ends at a line feed, a carriage return, or the two together. A node is `server N`,
`publisher N` or `plant N`.

| Line | What it does |
|-|-|
| `story flood 1 5` | Gives a story its pages, in reading order. |
| `extend flood 6` | Adds a page to the end of the story's reading order, for the corrections on later lines. |
| `correct 2 flood: A \| B` | Gives publisher 2 a correction, with one text for each of the story's pages. |
| `correct 2 flood after r1.1: A \| B` | Does the same, but it's refused unless the story stands at r1.1. `after nothing` means the blank story. |
| `order 1 5 2` | Has plant 1 order pages 5 and 2. |
| `crash NODE`, `restart NODE` | Takes a node down, or brings it back. |
| `cut NODE NODE`, `mend NODE NODE` | Starts or stops dropping every message that would arrive between the two. |
| `wait 2s` | Lets time pass. |
| `wait r1.1 5` | Waits until page 5 has had that correction, or 60 s at most. |

A story's name has letters and decimal digits of any alphabet, and hyphens. After its first
character it may also have combining marks, and the joiners U+200C and U+200D. Case matters, but
spellings that Unicode calls canonically equivalent are one name, which is printed as its `story`
line spells it.

`extend` changes no page itself, and corrections on earlier lines have no text for the new page. If
a longer correction lands ahead of one of those, the shorter is refused, even without `after`, since
its opening would meet the longer one's ending.

Work for a busy or crashed node waits its turn, and is numbered in script order.

In place of the counts, a night prints a line for each `correct` and `order`. That says `published`,
`abandoned`, `refused`, `accepted` with the edition's pages, or `failed`. If the publisher never
came back, it says `orphan finished`, `orphan abandoned` or `unsent`. The whole script is checked
first, and a mistake prints only an error with its line's number.

## How it works

- **Publishing.** A publisher reserves a revision's pages in page order, so overlapping revisions
  take turns and can't deadlock. The lowest-numbered is the revision's *deciding page*, which
  needn't be the page that the story opens on. The publisher commits there, and then on the rest. It
  reports the revision as published once all of them have applied it.
- **Crashes.** The deciding page abandons a revision if the commit doesn't come in time. The other
  pages ask that one what it decided, so a publisher needn't ever come back.
- **Refusing.** A page knows which revision wrote each of its stories, and on how many pages. A
  story's *home page* is the lowest on its `story` line, so all of its corrections cover it. That
  page refuses a correction, in place of reserving it, if the story doesn't stand at what it names,
  or has outgrown it by standing at a take with more pages. Otherwise the reservation keeps the
  story still until the correction is decided. The home page tells any lower pages of a refusal, and
  the deciding page also asks it at each tick, so freeing them needs no publisher. They remember the
  refusal, for a publisher that missed it.
- **Fetching.** Each version of a page counts the revisions that it has shared with each other page.
  A plant accepts a set when those counts agree for every pair. Until then it asks for the next
  version of each page that's behind, and in the end it reports failure.
- **Cleanup.** A server keeps the current version, the eight before it, and one outcome for each
  publisher.

The nodes' rules are in `publishers.stet`, `servers.stet` and `plants.stet`, under `src/`.
`clusters.stet` joins them, and `simulations.stet` drives the cluster through a night. `rushes.stet`
makes up a rush, while `scripts.stet` reads a script and `playback.stet` plays it. The audit is in
`audits.stet`.

## What's proved

The compiler has proved that these hold for any number of nodes, and any order of deliveries,
losses, repeats, timeouts and restarts, given the assumptions in the next section. The largest of
those is that a page server loses nothing in a crash. `src/promises.stet` states the rules.

The rules marked † also need a story to only ever gain pages. That it does is only tested.

**Editions**

- An accepted edition shows all of a revision's changes to its pages, or none.
- A new opening never meets an old continuation. An edition has one take of a story, on each of its
  pages that the take has a text for, and nothing of that story on the others. †
- An edition has just the pages that were ordered, in that order.

**Revisions**

- A revision that's reported as published is applied on all of its pages, stays so, and is in every
  edition that's ordered afterward. Later revisions may of course replace its text.
- A revision that's reported as abandoned or refused is never applied on any page.
- A revision is only reported as abandoned if its deciding page held it until its time ran out.
- Once a revision is on one page, each of its other pages has it or is reserved for it.
- Each page, on a server or in an edition, says just what its revisions wrote. Those were all
  submitted, each is applied once, and all pages take them in the same order.
- A correction with `after` only lands if what it names is the story's latest take. So of two that
  name the same take, at most one lands. †
- A correction that lands rewrites every page that its story has reached. †
- A correction is only refused if its story's home page shows a take other than the one that it
  names, or a take with more pages than it has.

**Reports and limits**

- A report is about the very order or revision that its node was given. The node keeps that work
  until it reports it, and never reports it twice.
- A plant answers each order within 50 of its ticks, and only reports failure when its time is up.
  That it gets the full 50 is only tested.
- A revision's deciding page holds it for at most 20 of its ticks for each page that the revision
  covers. The other pages wait for that decision, however long its server is down.
- No message or crash gives a plant or a deciding page more ticks.
- A server never keeps more than eight old versions.

**Progress.** `src/progress.stet` proves these whatever has happened before, but each for just one
order of events, in which nothing else happens meanwhile.

- If the servers get their ticks and hear each other, every page is freed, and every revision that
  reached a page is abandoned, refused or on all of its pages. That needs no publisher.
- If the servers hear each other, one tick of each page that's holding a refused revision frees them
  all. That needs no publisher either, and no earlier message has to arrive.
- If no page is reserved and its messages get through, a new revision is reported as published,
  unless it has to be refused.
- If no page is reserved and its messages get through, a new order gets its edition.

**The verdict.** The audit is shown a server's page after each of its steps, and each report just as
it was made. Whatever it finds fails the night, and a failed night exits with 1. "Every rule held"
is printed only after as many nights as were asked for, each with the audit's closing checks.

## What the proofs assume

- **Nothing is really saved.** There's no disk, and a restart just resets the fields that a node is
  said not to save. A publisher loses how far its revision had got, and a plant loses the pages that
  it had fetched.
- **A page server's restart changes nothing at all.** It's taken to have saved all of its state
  before it sent anything, so a crash only costs it time and messages. That a published revision, or
  a refusal, survives a server's crash is therefore assumed, and is neither proved nor tested. A
  lost or torn write could break any rule.
- A node's step is atomic, and no message is forged or corrupted.
- Nothing panics. That's proved of the code in the three nodes' files, unless a 64-bit counter runs
  out. The rest is checked at run time, including the counts in a version, that a message's
  recipient exists, and that work only goes to an idle node. The proofs say nothing about a step
  that fails one of those checks.

## What's only tested

- A story only gains pages: its corrections have one home page, and each has all the pages of any
  that's no longer. The code that makes up a rush or reads a script sees to that, and the nodes only
  count pages. The rules marked † rest on this.
- A correction's texts are paired with its story's pages in the reading order at its line.
- A refusal frees its pages within 1 s, and is reported as one by a publisher that comes back.
  That's tried with each one message lost, and with the refusal just before the timeout.
- A publisher or a plant gets on with the work that it had when it crashed.
- A script is read and played as described above, and the right lines are printed for it. Generated
  scripts are played on faulty networks, with the audit watching.
- Revisions get published despite faults and each other, and a publisher that's up then gets to make
  its report.
- The cluster settles in other orders of events, and a plant gets a matching set while pages are
  being revised. That's tried on scripted crashes, generated schedules and simulated nights.
- Cleanup drops the oldest version, and a plant that wants it gets the next one.
- The audit is told of each revision and order, and judges rightly. It's given each kind of broken
  rule by hand, and compared with plain definitions of torn and stale editions, and of pages that
  disagree on an order.
- A night fails if it doesn't settle. That's tried on nights that were tampered with.
- The simulated faults really happen, and the command's options and output are as described.
- A night's time grows in step with its pages and its plants, and a wait takes no longer with long
  texts.

## Where each rule is checked

Run `stet prove` to check the proofs, and `stet test --scripts` to run the tests.

A module's own tests are beside it, in `src/`. The tests in `src/tests/command/` run the whole
command, and those in `src/tests/nights/` look at a night's events. The scripts in `test/` run the
built program on large inputs, and time it.

This table goes by the rules' numbers in NOTES.md. The proofs are in `src/promises.stet` and
`src/progress.stet`, and each of the tests is a `.tests` file.

| Rule | Proofs | Tests |
|-|-|-|
| 1. Editions are whole. | `are_whole` | `versions`, `plants`, `command/faults`, `nights/rushes` |
| 2. A published revision stays so. | `stays_published`, `later_editions_have_it` | `clusters`, `command/faults` |
| 3. An abandoned or refused one never shows. | `stays_off_every_page` | `servers`, `nights/generated_scripts` |
| 4. Pages say what their revisions wrote. | `pages_follow_one_log` | `servers`, `versions` |
| 5. No revision is left half done. | `can_always_be_finished`, `no_decision_waits_forever`, `let_servers_settle` | `clusters`, `command/faults`, `nights/rushes` |
| 6. Every order is answered. | `has_the_pages_ordered`, `no_order_waits_forever`, `fetch_in_peace` | `plants`, `clusters`, `nights/rushes` |
| 7. An unhindered revision is published. | `publish_in_peace` | `publishers`, `clusters`, `nights/rushes` |
| 8. A correction lands on what it names. | `replaces_the_whole_story`, `no_take_is_built_on_twice` | `servers`, `command/refusals`, `nights/generated_scripts` |
| 9. A refusal has a cause. | `refuses_rightly` | `servers`, `command/refusals` |
| 10. Texts go to their story's pages. | This is only tested. | `scripts`, `command/extend`, `nights/generated_scripts` |
| 11. A refusal frees its pages. | `let_refusal_spread` | `clusters`, `command/refusals` |
| 12. A refusal is reported as one. | `times_out_rightly` | `clusters`, `command/refusals` |
