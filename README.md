# pressrun

A simulated cluster that publishes a newspaper's corrections across separate page servers, so that a
print plant never gets a story's new opening with its old continuation. Messages are lost, delayed
and repeated, and any node may crash and restart.

## Running it

    stet build -o tmp/pressrun
    tmp/pressrun --show                         # one night, and the paper as it ends up
    tmp/pressrun --rush 2s --trace              # who did what; --messages adds each message
    tmp/pressrun --lose-publishers --crashes 10 --nights 100
    tmp/pressrun --nights 1000 --loss 30 --repeats 40 --late 15 --crashes 10
    tmp/pressrun --help

A night begins with a rush of made-up corrections and orders, on a faulty network. Then the faults
stop, the cluster has to settle, and each plant has to get the whole paper. An audit watches every
step, and the same options always give the same night. The command exits with 0 if every rule held,
with 1 and the night's seed if one was broken, and with 2 for a bad option.

## How it works

- **Publishing.** Each page has its own server. A publisher reserves a revision's pages in page
  order, so overlapping revisions take turns and can't deadlock. It then commits on the first page,
  and then on the rest. It reports the revision as published once all of them have applied it.
- **Crashes.** The first page's server decides the revision, and abandons it if the commit doesn't
  come in time. The other servers ask that one, so a publisher needn't ever come back.
- **Fetching.** Each version of a page counts the revisions that it has shared with each other page.
  A plant accepts a set when those counts agree for every pair. Until then it asks for the next
  version of each page that's behind, and in the end it reports failure.
- **Cleanup.** A server keeps the current version, the eight before it, and one outcome for each
  publisher.

The nodes' rules are in `publishers.stet`, `servers.stet` and `plants.stet`, under `src/`.
`clusters.stet` joins them, and `simulations.stet` drives that.

## What's proved

These hold for any number of nodes, and any order of deliveries, losses, repeats, timeouts and
restarts. `src/promises.stet` states them.

- Any two pages of an accepted edition both have a revision that covers them, or both lack it. If a
  story is always revised on both, their texts of it come from one revision.
- A revision that's reported as published is applied on all of its pages, stays so, and is in every
  edition that's ordered afterward. Later revisions may of course replace its text.
- A revision that's reported as abandoned is never applied on any page.
- Each page, on a server or in an edition, says just what its revisions wrote. Those were all
  submitted, each is applied once, and all pages take them in the same order.
- Once a revision is on one page, each of its other pages has it or is reserved for it.

The proofs are of the simulated cluster. There a node's step is atomic, what it has saved survives a
crash, and no message is forged or corrupted. They don't rule out a panic: indexes, counters and a
few internal assumptions are checked at run time.

## What's only tested

That anything gets done. Once the faults stop, every revision is finished or abandoned everywhere,
with or without its publisher, and every order gets an edition or a failure. That's tried on scripted
crashes, generated schedules and simulated nights. The cleanup, the simulator, the audit and the
command are only tested too.
