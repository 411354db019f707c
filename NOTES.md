# Notes

## Open questions

- **Does a correction replace whole pages, or one story's text on them?** The spec doesn't say. Here
  it replaces one story's text, and leaves the page's other stories alone. Otherwise two corrections
  that share the front page could undo half of each other.
- **What if two editors correct the same story at once?** Both revisions go out, one after the
  other, in the same order on every page that they share, and the later one wins. Nothing checks
  that the later editor had seen the earlier text.
- **Should an abandoned revision be sent again?** Here it isn't. Its publisher reports it as
  abandoned, and the editors decide.

## Rules that must always hold

1. The pages that a plant accepts show all of a revision's changes to them, or none. A new opening
   never meets an old continuation.
2. A revision that was reported as published stays published: it's on all of its pages, whatever
   crashes, and every edition that's ordered afterward includes it.
3. A revision that was reported as abandoned is never on any page.
4. A page says just what its revisions wrote, each applied once and in order, however often a
   message is repeated.
5. Once the servers are up and messages get through, every revision is finished or abandoned on all
   of its pages, even if its publisher never comes back.
6. A plant that stays up answers every order, with just the pages that were asked for or with a
   failure. When nothing is going wrong or being revised, it's the pages.
