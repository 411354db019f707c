# Reviews

## 2027-01-06, after `extend`

I found two bugs, and neither breaks a rule about editions or revisions.

I ran 40,000 random scripts, with extends, `after`, crashes and cuts, on calm and faulty networks. A
checker of my own read their output for torn or stale editions, texts on the wrong page, wrong
outcomes and two corrections built on one take, and found none. 5,000 stormy nights without a script
passed too. By hand I tried odd names, texts, line endings and times, each option at its edges, a
script through a link or a pipe, 50,000 corrections, 1,000 publishers and a 500-page story.

### Bugs

1. **Ordinary story names in Hindi, Bengali, Tamil and Thai are refused.**
   - Input: a script with the line `story चुनाव 1 5` ("election"). `বন্যা`, `வெள்ளம்` and `น้ำท่วม`
     ("flood") do the same, and so does `café` if its accent is a separate character, U+0301.
   - Right answer: the story is declared. NOTES.md says "A name's letters may be of any alphabet",
     and few words in these alphabets can be spelled without their vowel signs.
   - What it did: exit 2, with `line 1: a story's name can only have letters, digits and hyphens`.
     It accepts `कमल`, `洪水` and `فيضان`.

2. **With texts of a real length, a `wait` in which nothing happens takes minutes.**
   - Input: this script, with `--pages 64 --nights 10`. All of its work is done in the first minute.

         text = "word " * 500
         for i in range(128):
             print(f"story s{i} {i % 64 + 1} {(i + 32) % 64 + 1}")
             print(f"correct 1 s{i}: {text} | {text}")
         print("wait 8h")

   - Right answer: about as long as with one-word texts, since the output is the same, and no text
     is sent, changed or printed during the eight hours.
   - What it did: 151 s, against 35 s with one-word texts. It grows with the words in the paper:
     one night of 300 stories takes 4 s with one-word texts, 48 s with 600 words and 104 s with
     1,500. With no stories it takes 1.4 s.

### For the owner to decide

README.md or NOTES.md names each of these, and I saw each one happen.

- **A correction from before an `extend` can be refused with no fault and no `after`.** This is the
  open question in NOTES.md, and it's common. With `--loss 0 --late 0`, r1.1 was refused on 105 of
  200 nights of `story flood 1 5`, `correct 1 flood: A | B`, `extend flood 6`,
  `correct 2 flood: C | D | E`, `wait 5s`.
- **A refused correction can be reported as `abandoned`,** if its story was extended to a lower page.
  Page 5 refused one, its publisher crashed before hearing so, and on restarting 10 s later it
  reported `abandoned`. That tells the editor to send the same words again, and not to read the
  newer take.
- **One server that's down can hold up stories that aren't on its page, for any length of time.** A
  story on page 5 was extended to pages 1 and 2, and server 1 crashed once a correction had reserved
  both. A correction on pages 2 and 3 then waited for the whole ten minutes that it was down.
- **A busy page loses corrections on a healthy network.** Of 60 sent at once, each for its own page
  and page 64, 8 were abandoned, and none of those is sent again.
- **"Every rule held" doesn't mean that anything was published.** `--delay 1h` publishes nothing,
  fails 20 of 24 orders, and exits with 0.

No script can try a server that loses or tears a write, since a server's crash loses nothing.

## 2027-01-06, a second look

I found no new bug. The code hasn't changed, so the two above still stand.

- **The ticket's promise that old nights don't change.** 6,000 random nights, with no script or one
  without `extend`, printed the same as a build from before the ticket, down to each message.
- **The trace.** On 6,000 more, most with a script that could use `extend`, a checker of my own read
  `--messages`. No crashed node got a message or made a report, no fault came after the rush, each
  failed order had its 5 s, and the counts and outcomes agreed with the trace.
- **Changes that shouldn't matter.** Those nights were the same as the second of `--nights 2`. Their
  scripts played the same with each crash, restart, cut and mend doubled, with waits split up, and
  with the rush's options set.
- **Files.** I tried a script cut short at each byte, one replaced during the run, one in UTF-16, a
  folder, the program's own output as a script, and a full disk for the output.
- **Size.** I tried 8-hour rushes, 200 plants, 200,000 waiting orders, 125,000 cut links, 20,000
  restarts in the middle of work, a 10 MB text, and 3,000 corrections of 1,000 words. None took 20 s.

### For the owner to decide

Each of these follows from README.md or NOTES.md, and I saw each one happen.

- **Since `extend`, a refused correction can make another story's correction fail.** Its publisher
  frees the lower pages with one message each, which may be lost. With the default options, r2.1
  below was abandoned on 112 of 1,000 nights. With `story flood 5 6 2` and no `extend`, it never was.

      story flood 5 6
      story trial 1 2
      correct 1 flood: A | B
      wait 20s
      extend flood 2
      correct 1 flood after nothing: C | D | E
      wait 1s
      correct 2 trial: F | G
      wait 20s

- **A dead publisher's long story outlasts the shorter corrections that wait for it.** Publisher 1
  crashed just after sending a story on pages 2 to 6, which held page 2 for 10 s. Publisher 2's next
  two corrections, on pages 1 and 2, had 4 s each. Both were abandoned on all of 1,000 nights, with
  every server up and `--loss 0 --late 0`.
- **One server that's down can stop all of a publisher's work.** Server 5 crashed once a correction
  on pages 1 and 5 was committed. That publisher's next one, on pages 2 and 3, wasn't sent for the
  ten minutes that the server was down, though both pages were free.
- **A rehearsal can pass without meeting its faults, since they stop at the last line.** With
  `--loss 100`, the script `story flood 1 5`, `crash server 5`, `correct 1 flood: A | B`,
  `order 1 1 5` prints `published` and `accepted`. It needs a `wait` at its end, and nothing says so.
- **A name's letters may be of any alphabet, but its digits must be 0 to 9.** `story 第２版 1 5` and
  `story कमल-२ 1 5` exit 2, with an error that says that digits are allowed.

Noticed, and not counted as bugs: nine corrections of a 1,024-page story with 500 words a page take
37 s and 3 GB, where 256 pages take 1.5 s. Output that can't be written gives an error and exit code
101, which README.md doesn't list.
