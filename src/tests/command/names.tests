// What a story may be called, and which spellings are one name.
import server/scenarios { CommandResult }
import /src/main { play }

with scenarios

test "a story may be named in any alphabet" {
  script = """
    story चुनाव-२ 1
    story বন্যা 2
    story வெள்ளம் 3
    story น้ำท่วม 4
    story 第２版 5
    story آتش\u{200c}سوزی 6
    correct 1 चुनाव-२: A
    correct 1 বন্যা: B
    correct 1 வெள்ளம்: C
    correct 1 น้ำท่วม: D
    correct 1 第２版: E
    correct 1 آتش\u{200c}سوزی: F
    wait 5s
    """
  stdout = """
    r1.1 published
    r1.2 published
    r1.3 published
    r1.4 published
    r1.5 published
    r1.6 published
    last edition
      page 1 v1
        चुनाव-२: A
      page 2 v1
        বন্যা: B
      page 3 v1
        வெள்ளம்: C
      page 4 v1
        น้ำท่วม: D
      page 5 v1
        第２版: E
      page 6 v1
        آتش\u{200c}سوزی: F
    every rule held

    """
  expect play(script, "--loss 0 --late 0 --show") == CommandResult { stdout }
}

test "a name's equivalent spellings are one story, which is printed as it was declared" {
  script = """
    story cafe\u{301} 1
    correct 1 café: Closing
    extend café 5
    correct 1 cafe\u{301} after r1.1: Saved | Buyer is found
    wait 3s
    order 1 1 5
    wait 1s
    """
  stdout = """
    r1.1 published
    r1.2 published
    o1.1 accepted
      page 1 v2
        cafe\u{301}: Saved
      page 5 v1
        cafe\u{301}: Buyer is found
    every rule held

    """
  expect play(script, "--loss 0 --late 0") == CommandResult { stdout }
}

test "a name can't begin with an accent" {
  script = """
    story चुनाव 1 5
    story \u{301}a 2
    """
  stderr = "pressrun: line 2: a story's name can only have letters, digits and hyphens\n"
  expect play(script) == CommandResult { exit_code: 2, stderr }
}
