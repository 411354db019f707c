// Makes up a rush's work: the paper's layout, its editors' corrections and its plants' orders.
import random { Rng }
import ./revisions { Correction, Page, Part }

const slugs: List<Text> = [
  "flood", "budget", "strike", "derby", "trial", "comet", "harbor", "opera",
]

const front_page_stories = 3
pub const most_pages_per_story = 3

data Story { slug: Text, pages: List<Page> }

pub type Newsroom { page_count: Int, stories: List<Story>, takes: Int = 0 }

// The pages of each story, in order.
pub type Layout = List<List<Page>>

// Every page has a story, the first few open on the front page, and nearly all of them jump.
pub fn draw_layout(page_count: Int, edit rng: Rng) -> Layout {
  require page_count >= 1

  List.filled_by(max(page_count, front_page_stories), index => {
    var pages: List<Page> = [1 + index % page_count]
    pages.push_unique(if index < front_page_stories { 1 } else { 1 + rng.below(page_count) })
    pages.push_unique(1 + rng.below(page_count))
    pages.sorted()
  })
}

pub fn Newsroom.new(page_count: Int, take layout: Layout) -> Newsroom {
  var stories = List<Story>()
  for index, pages in take layout { stories.push(Story { slug: slug(index), pages }) }
  Newsroom { page_count, stories }
}

// Rewrites a story on all of its pages. Each text names its take, so a mismatch would be plain to
// see.
pub fn Newsroom.correct(edit self, edit rng: Rng) -> Correction {
  story = @stories[rng.below(@stories.size)]
  @takes += 1
  parts = List.filled_by(story.pages.size, index => {
    ending = if story.pages.get(index + 1) is some(next) { "see page {next}" } else { "ends" }
    beginning = if index == 0 { "opens" } else { "continues" }
    Part { page: story.pages[index], text: Frozen.of("take {@takes} {beginning}, {ending}") }
  })

  // allow(slow-guard): a story has only a few parts.
  Correction { story: story.slug, parts }
}

fn Newsroom.all_pages(self) -> List<Page> { List.filled_by(@page_count, index => index + 1) }

// Half of all orders are for the whole paper, and the rest for some of its pages.
pub fn Newsroom.pages_to_order(self, edit rng: Rng) -> List<Page> {
  if rng.below(2) == 0 { return @all_pages() }
  rng.sample(@all_pages(), 1 + rng.below(@page_count)).sorted()
}

fn slug(index: Int) -> Text {
  word = slugs[index % slugs.size]
  if index < slugs.size { word } else { "{word}-{index / slugs.size + 1}" }
}

test "corrections stay inside the paper, and never repeat a text" (seed: u32) {
  page_count = each(1, 2, 20)
  var rng = random.new(seed), texts = Set<Text>()
  var newsroom = Newsroom(page_count, draw_layout(page_count, edit rng))
  for _ in 0..20 {
    for part in newsroom.correct(edit rng).parts {
      expect 1 <= part.page <= page_count and texts.add(part.text)
    }

    pages = newsroom.pages_to_order(edit rng)
    expect pages.size > 0 and pages.all(page => 1 <= page <= page_count)
  }
}

test "stories jump, and share the front page, so that revisions overlap" (seed: u32) {
  var rng = random.new(seed)
  stories = Newsroom(20, draw_layout(20, edit rng)).stories
  expect stories[..3].all(story => story.pages[0] == 1)
  expect stories[1..3].all(story => story.pages.size > 1)
  expect stories.all(story => story.pages.size <= most_pages_per_story)
}
