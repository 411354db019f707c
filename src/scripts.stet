// Reads the desk's script for a night, and checks all of it. README.md describes its lines.
import time
import unicode
import ./clusters { Node }
import ./messages { Order, OrderId, PlantId }
import ./revisions { Base, Correction, Page, Part, PublisherId, Revision, RevisionId }

// Work has the number that its node will give it, since each node takes its work in script order.
pub type Work = correct(Revision) | order(Order)

pub type Step =
  | work(Work)
  | crash(Node)
  | restart(Node)
  | cut(Node, Node)
  | mend(Node, Node)
  | wait(Duration)
  | wait_for(RevisionId, Page)

// How many nodes there are of each kind.
pub data Sizes { pages: Int, publishers: Int, plants: Int }

pub table Problem   | message: LogLine {
  unknown_form      | "this isn't in any form that a script's lines can take"
  bad_name          | "a story's name can only have letters, digits and hyphens"
  bad_time          | "expected a length of time, such as 2s, or a revision and a page"
  no_such_node      | "there's no such node"
  no_such_page      | "there's no such page"
  no_pages          | "expected at least one page"
  repeated_page     | "a page is named twice"
  not_one_page      | "a story is extended by one page a line"
  already_on_page   | "the story already has that page"
  repeated_story    | "this story has already been declared"
  undeclared_story  | "this story hasn't been declared yet"
  wrong_text_count  | "expected one text for each of the story's pages"
  empty_text        | "a text is empty"
  link_to_itself    | "a node has no link to itself"
  not_of_this_story | "that isn't an earlier correction of this story"
  not_of_this_page  | "that isn't an earlier correction of this page"
}

pub data Mistake { line_number: Int, problem: Problem }

// What all of a name's canonically equivalent spellings have in common.
data StoryKey { normal_form: Text }

fn StoryKey.new(name: Str) -> StoryKey { StoryKey { normal_form: unicode.nfc(name) } }

// Its name is spelled as it was declared, and its pages are in reading order. `home` is the lowest
// of those that it was declared with.
data Story { name: Text, pages: List<Page>, home: Page }

// A correction has texts for this many of its story's pages, from the first in reading order.
data Extent { key: StoryKey, page_count: Size }

// What the lines so far have said.
type Reader {
  sizes: Sizes,
  steps: List<Step> = [],
  stories: Map<StoryKey, Story> = Map(),
  corrected: Map<RevisionId, Extent> = Map(),
  last_revisions: Map<PublisherId, Int> = Map(),
  last_orders: Map<PlantId, Int> = Map(),
}

// Fails with the Mistake on the first line that has one.
pub fn parse(script: Str, sizes: Sizes) -> List<Step> {
  var reader = Reader { sizes }
  text = script.trim_prefix("\u{feff}").replace("\r\n", "\n").replace("\r", "\n")
  for index, padded in text.lines() {
    line = unicode.trim(padded)
    if line.is_empty() or line.starts_with("#") { continue }
    reader.read_line(line) catch problem { fail Mistake { line_number: index + 1, problem } }
  }

  reader.steps
}

// A line either says which pages a story has, or is a step. Only a correction has a colon, which
// comes before its texts.
fn Reader.read_line(edit self, line: Str) {
  (head, tail) = line.cut(':')
  words = head.words().list()
  match words {
    ["story", name, ..] if tail is none => @declare(name, words[2..])
    ["extend", name, ..] if tail is none => @extend(name, words[2..])
    else => {
      step = @step(words, tail)
      @steps.push(step)
    }
  }
}

fn Reader.step(edit self, words: [Str], tail: Str?) -> Step {
  match words {
    ["correct", publisher, name, ..] if tail is some(texts) =>
      :work(:correct(@correct(publisher, name, words[3..], texts)))
    _ if tail is not none => fail Problem.unknown_form
    ["order", plant, ..] => :work(:order(@order(plant, words[2..])))
    ["crash", kind, number] => :crash(@node(kind, number))
    ["restart", kind, number] => :restart(@node(kind, number))
    ["cut" | "mend", kind, number, other_kind, other_number] => {
      (a, b) = (@node(kind, number), @node(other_kind, other_number))
      if a == b { fail Problem.link_to_itself }
      if words[0] == "cut" { :cut(a, b) } else { :mend(a, b) }
    }
    ["wait", id, page] if id.starts_with("r") => @wait_for(id, page)
    ["wait", ..] => :wait(length_of_time(words[1..].join(" ")))
    else => fail Problem.unknown_form
  }
}

fn Reader.declare(edit self, name: Str, words: [Str]) {
  if not is_name(name) { fail Problem.bad_name }
  key = StoryKey(name)
  if @stories.has(key) { fail Problem.repeated_story }
  pages = @pages(words)
  home = pages.min() else panic("a story has a page")
  @stories[key] = Story { name, pages, home }
}

fn is_name(word: Str) -> Bool {
  for index, c in word.char_list() {
    may_begin = unicode.is_letter(c) or unicode.is_digit(c) or c == '-'
    if not (may_begin or (index > 0 and is_mark_or_joiner(c))) { return false }
  }

  true
}

fn is_mark_or_joiner(c: Char) -> Bool {
  unicode.category(c) is :nonspacing_mark | :spacing_mark | :enclosing_mark
    or c is '\u{200c}' | '\u{200d}'
}

fn Reader.extend(edit self, name: Str, words: [Str]) {
  key = StoryKey(name)
  if not @stories.has(key) { fail Problem.undeclared_story }
  [word] = words else fail Problem.not_one_page
  page = @page(word)
  edit story = @stories[key]
  if story.pages.has(page) { fail Problem.already_on_page }
  story.pages.push(page)
}

fn Reader.correct(edit self, sender: Str, name: Str, clause: [Str], texts: Str) -> Revision {
  publisher = number_up_to(@sizes.publishers, sender) else fail Problem.no_such_node
  key = StoryKey(name)
  story = @stories.get(key) else fail Problem.undeclared_story
  home_part = story.pages.count(page => page < story.home)

  // allow(slow-guard): checking the parts' order costs less than reserving their pages.
  correction = Correction {
    story: story.name,
    parts: parts(story.pages, texts),
    after: @base(key, clause),
    home_part,
  }

  @last_revisions.increment(publisher)
  id = RevisionId { publisher, number: @last_revisions[publisher] }
  @corrected[id] = Extent { key, page_count: story.pages.size }
  Revision { id, correction }
}

// Pairs the texts with the pages in reading order, and returns them in page order.
fn parts(pages: [Page], joined: Str) -> List<Part> {
  texts = joined.split('|').map(text => unicode.trim(text))
  if texts.size != pages.size { fail Problem.wrong_text_count }
  if texts.any(text => text.is_empty()) { fail Problem.empty_text }
  List
    .filled_by(pages.size, index => Part {
      page: pages[index],
      text: Frozen.of(Text(texts[index])),
    })
    .sorted_by(part => part.page)
}

fn Reader.base(self, key: StoryKey, clause: [Str]) -> Base {
  match clause {
    [] => :anything
    ["after", "nothing"] => :nothing
    ["after", word] => {
      id = revision_id(word) else fail Problem.not_of_this_story
      if @corrected.get(id)?.key != key { fail Problem.not_of_this_story }
      :revision(id)
    }
    else => fail Problem.unknown_form
  }
}

fn Reader.order(edit self, orderer: Str, words: [Str]) -> Order {
  plant = number_up_to(@sizes.plants, orderer) else fail Problem.no_such_node
  pages = @pages(words)
  @last_orders.increment(plant)
  Order { id: OrderId { plant, number: @last_orders[plant] }, pages }
}

fn Reader.wait_for(self, revision: Str, word: Str) -> Step {
  page = @page(word)
  id = revision_id(revision) else fail Problem.not_of_this_page
  extent = @corrected.get(id) else fail Problem.not_of_this_page
  if not @stories[extent.key].pages[..extent.page_count].has(page) { fail Problem.not_of_this_page }

  :wait_for(id, page)
}

fn Reader.node(self, kind: Str, word: Str) -> Node {
  node = match kind {
    "server" => number_up_to(@sizes.pages, word).map(page => Node.server(page))
    "publisher" => number_up_to(@sizes.publishers, word).map(id => Node.publisher(id))
    "plant" => number_up_to(@sizes.plants, word).map(id => Node.plant(id))
    else => none
  }

  node else fail Problem.no_such_node
}

fn Reader.pages(self, words: [Str]) -> List<Page> {
  if words.is_empty() { fail Problem.no_pages }
  pages = words.map(word => @page(word))
  if Set.of(pages).size < pages.size { fail Problem.repeated_page }
  pages
}

fn Reader.page(self, word: Str) -> Page {
  number_up_to(@sizes.pages, word) else fail Problem.no_such_page
}

fn number_up_to(last: Int, word: Str) -> Int? {
  number = try word.parse_digits(10)
  if 1 <= number <= last { number } else { none }
}

fn revision_id(word: Str) -> RevisionId? {
  (publisher, some(number)) = (try word.strip_prefix("r")).cut('.') else return none
  RevisionId { publisher: try publisher.parse_digits(10), number: try number.parse_digits(10) }
}

fn length_of_time(text: Str) -> Duration {
  length = time.parse_duration(text) else fail Problem.bad_time
  if length < 0s { fail Problem.bad_time }
  length
}
