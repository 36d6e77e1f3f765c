// Puts the statements of one second in order.
//
// An item only gets from one person to another by a handover. So if there's any order that keeps
// each person's own and has no conflict, it's enough that each statement waits for its author's
// earlier ones, and that a receipt goes with its release.
import graph { UnionFind }
import ../label { Label }
import ./statement { Statement }

// `posted` has the positions in the order of posting, but with intakes first, and with both sides
// of a handover where the first was posted. `outermost` is an item's outermost container, or
// itself.
pub fn in_order(
  statements: [Statement],
  partners: [Size?],
  posted: [Size],
  outermost: fn(Label) -> Label,
) -> List<Size> {
  claim every position in posted { result.has(position) }

  if is_in_order(statements, partners, posted) { return copy posted }

  // A group's statements only trade slots with each other.
  var slots = Map<Size, Size>()
  for group in linked_groups(statements, posted, outermost) {
    for i, position in merged(statements, partners, group.map(slot => posted[slot])) {
      slots[position] = group[i]
    }
  }

  posted.sorted_by(position => slots[position])
}

// Usually nothing has to wait. That takes two steps, and either a release that's been drawn forward
// to its receipt or a sighting of a broken seal.
fn is_in_order(statements: [Statement], partners: [Size?], posted: [Size]) -> Bool {
  if posted is [release, receipt] and partners[release] == receipt { return true }
  posted.all(position => {
    said = statements[position]
    if said.act is :release(_) and partners[position] is some(receipt) {
      return (said.at, position) < (statements[receipt].at, receipt)
    }

    said.act is not :sight or said.seal_found != :broken
  })
}

// Groups the indexes of `posted`. Items go together if they're sealed together as the second
// begins, or during it. An intake stays by itself, so that it's never put off.
fn linked_groups(
  statements: [Statement],
  posted: [Size],
  outermost: fn(Label) -> Label,
) -> List<List<Size>> {
  var links = UnionFind.new(), first_about = Map<Label, Size>()
  for i, position in posted {
    said = statements[position]
    if said.act is :intake { continue }
    for item in [said.item] + said.contents() {
      _ = links.union(i, first_about.get_or_insert(outermost(item), i))
    }
  }

  List<Size>.filled_by(posted.size, i => i).group_by(i => links.find(i)).values()
}

// The statements of one group, as they're taken from each person's queue.
type Merge {
  statements: [Statement],
  partners: [Size?],
  slots: Map<Size, Size>,  // where each comes in the order of posting
  unsealed_sightings: Map<Label, List<UnsealedSighting>>,
  taken: Set<Size> = Set(),
}

// Someone saw a container with no seal on it, perhaps after their own `opening` of it.
data UnsealedSighting { position: Size, opening: Size? }

// What a statement is waiting for. If all are waiting, the first of these gives way first.
type Holdup = nothing | sighting | release

fn merged(statements: [Statement], partners: [Size?], posted: [Size]) -> List<Size> {
  if is_in_order(statements, partners, posted) { return copy posted }

  var merge = Merge {
    statements,
    partners,
    slots: Map.of_pairs(List.filled_by(posted.size, i => (posted[i], i))),
    unsealed_sightings: unsealed_sightings(statements, posted),
  }

  // Each person's next statement is the last in their queue. A release that's only here because its
  // receipt was early comes after what they've dated earlier.
  var queues = posted
    .sorted_by(position => (statements[position].at, position))
    .reversed()
    .group_by(position => statements[position].author)
    .values()
  while queues.filter_map(queue => queue.last()).min_by(it => merge.rank(it)) is some(next) {
    merge.taken.extend(merge.step_of(next))
    for edit queue in queues {
      while queue.last() is some(last) and merge.taken.has(last) { _ = queue.pop() }
    }
  }

  merge.taken.keys()
}

fn Merge.rank(self, position: Size) -> (Int, Size) { (Int(@holdup_of(position)), @slots[position]) }

// A handover that takes no time is one step, with its release first.
fn Merge.step_of(self, position: Size) -> List<Size> {
  if @partners[position] is some(partner) and @slots.has(partner) {
    return [position, partner].sorted_by(side => @slots[side])
  }

  [position]
}

fn Merge.holdup_of(self, position: Size) -> Holdup {
  if @step_of(position)[0] != position { return :release }

  // If a sealing went first, whoever saw the container unsealed would contradict it.
  said = @statements[position]
  if said.act is not :seal(_, _) { return :nothing }
  sightings = @unsealed_sightings.get(said.item) else return :nothing
  is_due = sightings.any(sighting => {
    @statements[sighting.position].author != said.author
      and not @taken.has(sighting.position)
      and (sighting.opening.map(opening => @taken.has(opening)) else true)
  })

  if is_due { :sighting } else { :nothing }
}

// By container. A sighting of a broken seal is left out if only others opened the container in this
// second, since it's then a conflicting account of that opening.
fn unsealed_sightings(
  statements: [Statement],
  posted: [Size],
) -> Map<Label, List<UnsealedSighting>> {
  openings = posted.filter(it => statements[it].act is :open).group_by(it => statements[it].item)
  var found = Map<Label, List<UnsealedSighting>>()
  for position in posted {
    said = statements[position]
    if said.act is not :sight or said.seal_found != :broken { continue }

    var sighting = UnsealedSighting { position, opening: none }
    if openings.get(said.item) is some(all) {
      own = all.filter(opening => statements[opening].author == said.author)
      if own.is_empty() { continue }
      sighting.opening = own.last_where(opening => opening < position)
    }

    found.get_or_insert(said.item, []).push(sighting)
  }

  found
}
