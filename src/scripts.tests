const sizes = Sizes { pages: 6, publishers: 3, plants: 2 }
const first = RevisionId { publisher: 1, number: 1 }

// Every test's own lines come after these four.
const opening = "story flood 1 5\nstory derby 6 5 2\n\ncorrect 1 flood: Opening | Continuation\n"

// The script's steps, or else its first mistake.
fn outcome_of(script: Str) -> (List<Step>, Mistake?) {
  (parse(script, sizes) catch mistake { return ([], mistake) }, none)
}

fn mistake_in(script: Str) -> Mistake? { outcome_of(script).1 }

fn steps_of(lines: Str) -> List<Step> { copy parse("{opening}{lines}", sizes)[1..] }

test steps_of {
  "order 2 5 2"                     => [:work(:order(Order { id: OrderId { plant: 2, number: 1 }, pages: [5, 2] }))]
  "crash server 6"                  => [:crash(:server(6))]
  "restart publisher 3"             => [:restart(:publisher(3))]
  "cut plant 1 server 1"            => [:cut(:plant(1), :server(1))]
  "mend server 2 server 1"          => [:mend(:server(2), :server(1))]
  "wait 1.5s\r\n\twait  0s \r\n"    => [:wait(1500ms), :wait(0s)]
  "wait 1m 30s"                     => [:wait(90s)]
  "wait r1.1 5"                     => [:wait_for(first, 5)]
  "# crash: all\n  # indented\n \t" => []
  "story Zürich-2 3"                => []
  "extend flood 2\nextend derby 1"  => []
  "extend flood 2\nwait r1.1 5"     => [:wait_for(first, 5)]
}

test "texts are trimmed, and go to the story's pages in reading order" {
  parts: List<Part> = [
    Part { page: 2, text: Frozen.of("Ends") },
    Part { page: 5, text: Frozen.of("Goal #3: a  header") },
    Part { page: 6, text: Frozen.of("Opens") },
  ]

  expect steps_of("correct 2 derby:Opens|  Goal #3: a  header\t| Ends")
      is [:work(:correct(revision))]
    and revision.correction == Correction { story: "derby", parts }
}

test "a new page comes last in reading order, and the story keeps its home page" {
  lines = """
    correct 2 derby: a|b|c
    extend derby 1
    correct 2 derby: a|b|c|d
    extend derby 4
    correct 2 derby after r2.1: a|b|c|d|e
    """
  sent = steps_of(lines).map(step => {
    :work(:correct(revision)) = step else panic("an extend isn't a step")
    expect revision.home_page() == 2
    revision.correction.parts.map(part => "{part.page}{part.text}").join(" ")
  })

  expect sent == ["2c 5b 6a", "1d 2c 5b 6a", "1d 2c 4e 5b 6a"]
}

test "a correction may name what its editor worked from" {
  (clause, base) = each<(Str, Base)>(
    ("", :anything),
    ("after nothing", :nothing),
    ("after r1.1", :revision(first)),
  )
  expect steps_of("correct 2 flood {clause}: a | b") is [:work(:correct(revision))]
    and revision.correction.after == base
}

test "each node's work is numbered in script order" {
  lines = "correct 2 flood: a|b\norder 1 1\ncorrect 1 derby: a|b|c\norder 2 1\norder 1 1"
  numbers = steps_of(lines).map(step => match step {
    :work(:correct(revision)) => "{revision.id}"
    :work(:order(order)) => "{order.id}"
    else => ""
  })

  expect numbers == ["r2.1", "o1.1", "r1.2", "o2.1", "o1.2"]
}

expect parse("", sizes) == []
expect parse("\u{feff}wait 1s", sizes) == [:wait(1s)]

// A later mistake follows the line, and mustn't be the one that's reported.
fn problem_with(line: Str) -> Problem? {
  mistake = try mistake_in("{opening}{line}\nnonsense")
  if mistake.line_number == 5 { mistake.problem } else { none }
}

test problem_with {
  "publish 1 flood: a | b"                => :unknown_form
  "story"                                 => :unknown_form
  "story trial: 1"                        => :unknown_form
  "correct 1 flood"                       => :unknown_form
  "correct 1: a | b"                      => :unknown_form
  "correct 1 flood after: a | b"          => :unknown_form
  "correct 1 flood before r1.1: a | b"    => :unknown_form
  "crash server"                          => :unknown_form
  "crash server 1 # why"                  => :unknown_form
  "cut server 1"                          => :unknown_form
  "story by_election 1"                   => :bad_name
  "wait"                                  => :bad_time
  "wait 2"                                => :bad_time
  "wait -1s"                              => :bad_time
  "wait r1.1"                             => :bad_time
  "correct 4 flood: a | b"                => :no_such_node
  "order 3 1"                             => :no_such_node
  "crash server 7"                        => :no_such_node
  "crash editor 1"                        => :no_such_node
  "restart plant 0"                       => :no_such_node
  "mend plant 1 publisher 4"              => :no_such_node
  "story trial 1 7"                       => :no_such_page
  "story trial ２"                        => :no_such_page
  "crash server २"                        => :no_such_node
  "order 1 0"                             => :no_such_page
  "order 1 99999999999999999999"          => :no_such_page
  "wait r1.1 7"                           => :no_such_page
  "story trial"                           => :no_pages
  "order 1"                               => :no_pages
  "story trial 2 3 2"                     => :repeated_page
  "order 1 5 05"                          => :repeated_page
  "extend"                                => :unknown_form
  "extend flood 6: Shelters open"         => :unknown_form
  "extend trial 2"                        => :undeclared_story
  "extend flood"                          => :not_one_page
  "extend flood 2 3"                      => :not_one_page
  "extend flood 0"                        => :no_such_page
  "extend flood 7"                        => :no_such_page
  "extend flood 05"                       => :already_on_page
  "story flood 1 5"                       => :repeated_story
  "correct 1 Flood: a | b"                => :undeclared_story
  "correct 1 flood: a"                    => :wrong_text_count
  "correct 1 flood: a | b |"              => :wrong_text_count
  "correct 1 flood: a | "                 => :empty_text
  "cut server 1 server 1"                 => :link_to_itself
  "mend plant 2 plant 2"                  => :link_to_itself
  "correct 1 flood after r1.2: a | b"     => :not_of_this_story
  "correct 1 flood after o1.1: a | b"     => :not_of_this_story
  "correct 2 derby after r1.1: a | b | c" => :not_of_this_story
  "wait r1.1 2"                           => :not_of_this_page
  "wait r2.1 1"                           => :not_of_this_page
}

// The first and last character of each of the category's runs. Surrogates aren't characters.
fn samples_of(category: unicode.Category) -> List<Char> {
  ends = unicode.category_ranges(category.label) else panic("it's a category")
  ends.filter_map(code => Char.of(u32(code)))
}

fn is_declared(name: Str) -> Bool { mistake_in("story {name} 1") is none }

test "a name has letters, digits and hyphens, and after its first character marks and joiners" {
  category = each(unicode.Category.all)
  for c in samples_of(category) + ['-', '\u{200b}', '\u{200c}', '\u{200d}', '\u{200e}'] {
    label = unicode.category(c).label
    may_begin = label.starts_with("L") or label == "Nd" or c == '-'
    may_follow = may_begin or label.starts_with("M") or c is '\u{200c}' | '\u{200d}'
    expect is_declared("a{c}b") == may_follow
    if not c.is_space() {
      expect is_declared("{c}b") == may_begin and is_declared("a{c}") == may_follow
    }
  }
}

// The spellings in a row are canonically equivalent, and those in different rows aren't.
const spellings: List<List<Text>> = [
  ["caf\u{e9}", "cafe\u{301}", "cafe\u{341}"],
  ["Caf\u{e9}"],
  ["cafe"],
  ["\u{c5}", "\u{212b}", "A\u{30a}"],
  ["\u{1ec7}", "e\u{323}\u{302}", "e\u{302}\u{323}", "\u{ea}\u{323}"],
  ["\u{d55c}", "\u{1112}\u{1161}\u{11ab}"],
  ["\u{958}", "\u{915}\u{93c}"],
  ["\u{915}\u{200d}\u{93c}"],
  ["fi2"],
  ["\u{fb01}2"],
  ["fi\u{ff12}"],
]

test "every kind of line takes an equivalent spelling for the declared name, and no other" {
  (row, other_row) = (each(spellings), each(spellings))
  for declared in row {
    start = "story {declared} 1\ncorrect 1 {declared}: a\n"
    expect parse(start, sizes) is [:work(:correct(sent))] and sent.correction.story == declared
    for lines in [
      "story NAME 2",
      "correct 2 NAME: b\nwait r2.1 1",
      "correct 2 NAME after r1.1: b\ncorrect 2 {declared} after r2.1: c",
      "extend NAME 2\ncorrect 2 {declared}: b | c\nwait r2.1 2",
    ] {
      alike = if row == other_row { declared } else { "another" }
      for name in other_row {
        expect outcome_of(start + lines.replace("NAME", name))
          == outcome_of(start + lines.replace("NAME", alike))
      }
    }
  }
}

table Line | text: Str {
  blank    | ""
  comment  | "# wait 2s"
  step     | "wait 1s"
}

table Ending | text: Str {
  lf         | "\n"
  cr         | "\r"
  cr_lf      | "\r\n"
}

test "every line is read and counted once, whatever mix of endings the lines have" (
  lines: List<(Line, Ending)>,
) {
  var script = "", count = 0
  for (line, ending) in lines {
    completes_cr_lf = script.ends_with("\r") and line == :blank and ending == :lf
    if not completes_cr_lf { count += 1 }
    script.add("{line.text}{ending.text}")
  }

  steps = List.filled(lines.count(((line, _)) => line == :step), Step.wait(1s))
  expect outcome_of(script) == (steps, none)
  expect mistake_in("{script}nonsense")
    == Mistake { line_number: count + 1, problem: :unknown_form }
}
