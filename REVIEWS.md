# Reviews

## 2027-01-06, after `extend`

I found two bugs, and neither breaks a rule about editions or revisions.

I ran 40,000 random scripts, with extends, `after`, crashes and cuts, on calm and faulty networks. A
checker of my own read their output for torn or stale editions, texts on the wrong page, wrong
outcomes and two corrections built on one take, and found none. 5,000 stormy nights without a script
passed too. By hand I tried odd names, texts, line endings and times, each option at its edges, a
script through a link or a pipe, 50,000 corrections, 1,000 publishers and a 500-page story.

### Bugs

1. **Ordinary story names in Hindi, Bengali, Tamil and Thai are refused.**
   - Input: a script with the line `story चुनाव 1 5` ("election"). `বন্যা`, `வெள்ளம்` and `น้ำท่วม`
     ("flood") do the same, and so does `café` if its accent is a separate character, U+0301.
   - Right answer: the story is declared. NOTES.md says "A name's letters may be of any alphabet",
     and few words in these alphabets can be spelled without their vowel signs.
   - What it did: exit 2, with `line 1: a story's name can only have letters, digits and hyphens`.
     It accepts `कमल`, `洪水` and `فيضان`.

2. **With texts of a real length, a `wait` in which nothing happens takes minutes.**
   - Input: this script, with `--pages 64 --nights 10`. All of its work is done in the first minute.

         text = "word " * 500
         for i in range(128):
             print(f"story s{i} {i % 64 + 1} {(i + 32) % 64 + 1}")
             print(f"correct 1 s{i}: {text} | {text}")
         print("wait 8h")

   - Right answer: about as long as with one-word texts, since the output is the same, and no text
     is sent, changed or printed during the eight hours.
   - What it did: 151 s, against 35 s with one-word texts. It grows with the words in the paper:
     one night of 300 stories takes 4 s with one-word texts, 48 s with 600 words and 104 s with
     1,500. With no stories it takes 1.4 s.

### For the owner to decide

README.md or NOTES.md names each of these, and I saw each one happen.

- **A correction from before an `extend` can be refused with no fault and no `after`.** This is the
  open question in NOTES.md, and it's common. With `--loss 0 --late 0`, r1.1 was refused on 105 of
  200 nights of `story flood 1 5`, `correct 1 flood: A | B`, `extend flood 6`,
  `correct 2 flood: C | D | E`, `wait 5s`.
- **A refused correction can be reported as `abandoned`,** if its story was extended to a lower page.
  Page 5 refused one, its publisher crashed before hearing so, and on restarting 10 s later it
  reported `abandoned`. That tells the editor to send the same words again, and not to read the
  newer take.
- **One server that's down can hold up stories that aren't on its page, for any length of time.** A
  story on page 5 was extended to pages 1 and 2, and server 1 crashed once a correction had reserved
  both. A correction on pages 2 and 3 then waited for the whole ten minutes that it was down.
- **A busy page loses corrections on a healthy network.** Of 60 sent at once, each for its own page
  and page 64, 8 were abandoned, and none of those is sent again.
- **"Every rule held" doesn't mean that anything was published.** `--delay 1h` publishes nothing,
  fails 20 of 24 orders, and exits with 0.

No script can try a server that loses or tears a write, since a server's crash loses nothing.
