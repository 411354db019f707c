// Plays a script's steps on a night.
part of simulations

const longest_wait_for_a_page = 60s

fn Night.play_script(edit self, script: [Step], observe: fn(Duration, Event)) {
  claim if succeeds { audit_found_nothing() }

  for step in script {
    match step {
      :work(work) => @assign(work)
      :crash(node) => @crash(node)
      :restart(node) => {
        @restart(node)
        @start_waiting_work(node)
      }
      :cut(a, b) => @cut(a, b)
      :mend(a, b) => @mend(a, b)
      :wait(length) => @run_for(length, observe)
      :wait_for(id, page) => @wait_for(id, page, observe)
    }
  }

  @calm()
  @undo_scripted_faults()
}

// Stops right after the step in which the page gets the revision, even if more are due at that
// time.
fn Night.wait_for(edit self, id: RevisionId, page: Page, observe: fn(Duration, Event)) {
  claim if succeeds { audit_found_nothing() }

  end = @now + longest_wait_for_a_page
  @flush(observe)
  while not @audit.has_had(page, id) {
    if @next_time() >= end {
      @now = end
      return
    }

    @step(observe)
  }
}

fn Night.assign(edit self, take work: Work) {
  claim if succeeds { audit_found_nothing() }

  node: Node = match work {
    :correct(revision) => :publisher(revision.id.publisher)
    :order(order) => :plant(order.id.plant)
  }

  @assigned_ticks += ticks_to_time_out(work)
  @waiting.get_or_insert(node, Deque()).push_back(work)
  @start_waiting_work(node)
}

// Call this whenever a node may have become free.
fn Night.start_waiting_work(edit self, node: Node) {
  claim if succeeds { audit_found_nothing() and all_was_followed_up() }

  if not @waiting.has(node) or @down.has(node) or @is_busy(node) { return }
  work = @waiting[node].pop_front() else panic("an empty queue is removed")
  if @waiting[node].is_empty() { @waiting.swap_remove(node) }
  match work {
    :correct(revision) => @submit(revision.id.publisher, revision.correction)
    :order(order) => @order(order.id.plant, order.pages)
  }
}

fn Night.cut(edit self, a: Node, b: Node) {
  if not @cut_links.add((a, b)) { return }
  @cut_links.add((b, a))
  @events.push(:cut(a, b))
}

fn Night.mend(edit self, a: Node, b: Node) {
  if not @cut_links.has((a, b)) { return }
  @cut_links.swap_remove((a, b))
  @cut_links.swap_remove((b, a))
  @events.push(:mended(a, b))
}

fn Night.undo_scripted_faults(edit self) {
  claim if succeeds { audit_found_nothing() }

  for (a, b) in @cut_links.keys() { @mend(a, b) }
  for node in @down.keys() {
    if node is :publisher(_) {
      @lost.add(node)
    } else {
      @restart(node)
      @start_waiting_work(node)
    }
  }
}

fn ticks_to_time_out(work: Work) -> Int {
  match work {
    :correct(revision) => servers.patience_per_page * revision.correction.parts.size
    :order(_) => plants.patience
  }
}
