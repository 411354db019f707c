// Rules 1, 3, 6, 8, 9 and 10 on generated scripts, which are played on faulty networks.
import /src/clusters { Node }
import /src/networks { Network, Percent }
import /src/revisions { Base, Correction, Page, Revision, RevisionId }
import /src/scripts
import /src/simulations { Event, Plan }
import ./plans { events_of }

table Beat | pages: List<Page> {
  flood    | [3, 1]
  trial    | [1, 2, 3]
  derby    | [2, 3]
  brief    | [3]
}

type Three = Int where 1 <= it <= 3
type Kind = server | publisher | plant

// `back` counts back through the story's earlier corrections, and then comes the blank story.
type Line =
  | correct(Three, Beat)
  | correct_after(Three, Beat, back: Three)
  | extend(Beat, page: Three)
  | order(Three, Beat)
  | crash(Kind, Three)
  | restart(Kind, Three)
  | cut(Kind, Three, server: Three)
  | mend(Kind, Three, server: Three)
  | wait(u8)
  | wait_for_latest(Beat, Three)

// Each text is its correction's number, and the page that it's meant for.
fn write_script(lines: [Line]) -> Text {
  var written =
    Beat.all.map(beat => "story {beat.name} {beat.pages.map(page => "{page}").join(" ")}")
  var numbers = Map<Int, Int>(), takes = Map<Beat, List<Text>>()
  var layout = Map.of(Beat.all, beat => (beat, copy beat.pages)), latest = Map<Beat, List<Page>>()
  for line in lines {
    match line {
      :correct(publisher, beat) | :correct_after(publisher, beat, _) => {
        numbers.increment(publisher)
        id = "r{publisher}.{numbers[publisher]}"
        edit earlier = takes.get_or_insert(beat, [])
        clause = if line is :correct_after(_, _, back) {
          "after {earlier.get(earlier.size - back) else "nothing"}"
        } else {
          ""
        }

        texts = layout[beat].map(page => "{id} for {page}")
        written.push("correct {publisher} {beat.name} {clause}: {texts.join("|")}")
        earlier.push(id)
        latest[beat] = layout[beat]
      }
      :extend(beat, page) => if not layout[beat].has(page) {
        layout[beat].push(page)
        written.push("extend {beat.name} {page}")
      }
      :order(plant, beat) =>
        written.push("order {plant} {beat.pages.map(page => "{page}").join(" ")}")
      :crash(kind, number) | :restart(kind, number) =>
        written.push("{line.name} {kind.name} {number}")
      :cut(kind, number, page) | :mend(kind, number, page) => if kind != :server or number != page {
        written.push("{line.name} {kind.name} {number} server {page}")
      }
      :wait(length) => written.push("wait {Int(length) * 4}ms")
      :wait_for_latest(beat, choice) => if takes.get(beat)?.last() is some(id) {
        written.push("wait {id} {latest[beat][choice % latest[beat].size]}")
      }
    }
  }

  written.join("\n")
}

// Whether the event is the landing of a longer correction of the same story.
fn outgrows(event: Event, short: Correction) -> Bool {
  event is :reported(:published(sent)) | :orphaned(sent, true)
    and sent.correction.story == short.story
    and sent.correction.parts.size > short.parts.size
}

// This goes only by the events, so it doesn't rely on the audit, which watches too.
test "no script breaks a rule, and all of its work is answered unless a publisher stays down" (
  seed: u32,
  lines: [Line; 45],
  chances: [Percent; 3],
) {
  [loss, repeats, late] = chances
  script = scripts.parse(write_script(lines), scripts.Sizes { pages: 3, publishers: 3, plants: 3 })
  network = Network { loss: loss / 2, repeats, late: late / 4, delay: 40ms }
  plan = Plan { pages: 3, publishers: 3, plants: 3, network, workload: :script(script) }
  events = events_of(plan, seed)

  var down = Set<Node>(), answered = Set<Text>(), built_on = Set<(Text, Base)>()
  var shown = Set<Text>(), dropped = Set<Text>(), submitted = Map<RevisionId, Revision>()
  for event in events {
    match event {
      :submitted(sent) => submitted[sent.id] = sent
      :crashed(node) => down.add(node)
      :restarted(node) => down.swap_remove(node)
      :reported(:published(sent)) | :orphaned(sent, true) => {
        expect answered.add("{sent.id}")
        Correction { story, after, .. } = sent.correction
        expect after == :anything or built_on.add((story, after))
      }
      :reported(:abandoned(sent) | :refused(sent)) | :orphaned(sent, false) => {
        expect answered.add("{sent.id}")
        if event is :reported(:refused(_)) and sent.correction.after == :anything {
          expect events.any(other => outgrows(other, sent.correction))
        }

        dropped.add("{sent.id}")
      }
      :reported(:failed(order)) => expect answered.add("{order.id}")
      :reported(:accepted(order, edition)) => {
        expect answered.add("{order.id}")
        for beat in Beat.all {
          sources = edition.filter_map(version => version.stories.get(beat.name)?.source)
          id = sources.first() else continue
          shown.add("{id}")
          for version in edition {
            meant = if submitted[id].covers(version.page) { "{id} for {version.page}" } else { "" }
            expect (version.stories.get(beat.name)?.text.value else "") == meant
          }
        }
      }
      else => {}
    }
  }

  expect not dropped.any(id => shown.has(id))
  for step in script {
    if step is :work(:correct(sent)) {
      expect answered.has("{sent.id}") or down.has(:publisher(sent.id.publisher))
      if sent.correction.after is :revision(named) and dropped.has("{named}") {
        expect not shown.has("{sent.id}")
      }
    }

    if step is :work(:order(order)) { expect answered.has("{order.id}") }
  }
}
