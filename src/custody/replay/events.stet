// The replay notes each thing that may end an item's doubts or pass them on. Nothing reads these
// events until all the statements have been applied.
part of replay

type Event =
  | handover(release: Size, receipt: Size)  // it changed hands, by a confirmed handover
  | emptying(Emptying)                      // its seal came off, and its contents came out
  | escape(content: Label, position: Size)  // something left it while it was still sealed

fn Replay.add_event(edit self, item: Label, take event: Event) {
  @track(item).events.push(@events.size)
  @events.push((item, event))
}

// If an item is leaving a container that's still sealed, it comes out of all those around that too.
fn Replay.note_escape(edit self, item: Label, position: Size) {
  if @statements[position].act is :intake { return }

  var place = @place(item)
  while place is :inside(container) and container != @statements[position].item {
    @add_event(container, :escape(item, position))
    place = @place(container)
  }
}

spec fn Replay.events_of(self, item: Str) -> [Size] {
  if @tracks.get(item) is some(track) { track.events } else { [] }
}

fn Replay.turn_of(self, event: Size) -> Turn {
  match @events[event].1 {
    :handover(_, receipt) => @turn(receipt)
    :emptying(emptying) => @turn(emptying.opening)
    :escape(_, position) => @turn(position)
  }
}

// An item's first event that's late enough.
fn Replay.next_event(self, item: Str, is_late_enough: fn(Size) -> Bool) -> Size? {
  events = @track(item).events
  events.get(events.partition_point(event => not is_late_enough(event)))
}

// What the sealing listed, and anything that had come out of those items since they went in.
fn Replay.taken_out(self, emptying: Emptying) -> List<Label> {
  end = @turn(emptying.opening)
  var found = List<Label>(), searched_since = Map<Size, Turn>(), to_search = Deque<(Size, Turn)>()
  to_search.push_back((emptying.sealing, @turn(emptying.sealing)))
  while to_search.pop_front() is some((sealing, start)) {
    if searched_since.get(sealing) is some(earlier) and earlier <= start { continue }
    searched_since[sealing] = start

    for content in @statements[sealing].contents() {
      found.push(content)
      emptyings = @sealings.of(content).emptyings
      for inner in emptyings[emptyings.partition_point(it => @turn(it.opening) <= start)..] {
        if @turn(inner.opening) >= end { break }
        to_search.push_back((inner.sealing, max(start, @turn(inner.sealing))))
      }
    }
  }

  found
}
