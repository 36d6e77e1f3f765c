// Sets of findings that share their parts. A reused container hands all of its findings to each
// thing that comes out of it, so making a set from others can't cost more as they grow.

// One finding, or those in either half of a pair from `start` on. A bundle is never empty.
pub type Bundle = one(finding: Size) | joined(pair: Size, start: Size)

// `last` is the latest finding in either half.
data Pair { halves: (Bundle, Bundle), last: Size }

pub type Bundles { pairs: List<Pair> = [] }

pub fn Bundles.new() -> Bundles { Bundles {} }

pub spec fn Bundles.has(self, bundle: Bundle, finding: Int) -> Bool {
  holds(@pairs, @pairs.size, bundle, finding)
}

// A pair's halves are made of earlier pairs.
spec fn holds(pairs: [Pair], count: Int, bundle: Bundle, finding: Int) -> Bool {
  match bundle {
    :one(only) => finding == only
    :joined(i, start) => start <= finding
      and i < count
      and pairs.get(i) is some(pair)
      and (holds(pairs, i, pair.halves.0, finding) or holds(pairs, i, pair.halves.1, finding))
  }
}

fn start_of(bundle: Bundle) -> Size {
  match bundle {
    :one(start) | :joined(_, start) => start
  }
}

fn Bundles.last_of(self, bundle: Bundle) -> Size {
  match bundle {
    :one(only) => only
    :joined(i, _) => @pairs[i].last
  }
}

// The findings that are in either. All that was in one box asks for the same pair in turn.
pub fn Bundles.join(edit self, a: Bundle, b: Bundle) -> Bundle {
  if @plainly_includes(a, b) { return a }
  if @plainly_includes(b, a) { return b }
  if @pairs.last()?.halves != (a, b) {
    @pairs.push(Pair { halves: (a, b), last: max(@last_of(a), @last_of(b)) })
  }

  :joined(@pairs.size - 1, min(start_of(a), start_of(b)))
}

fn Bundles.plainly_includes(self, whole: Bundle, part: Bundle) -> Bool {
  :joined(i, start) = whole else return whole == part
  (a, b) = @pairs[i].halves
  start <= start_of(part) and (part == a or part == b or (part is :joined(j, _) and i == j))
}

// A bundle's findings from `start` on, if it has any.
pub fn Bundles.rest_of(self, bundle: Bundle, start: Size) -> Bundle? {
  if @last_of(bundle) < start { return none }
  if bundle is :joined(i, own) { :joined(i, max(own, start)) } else { bundle }
}

// The findings in any of these bundles. Each pair is read only once.
pub fn Bundles.findings_in(self, bundles: [Bundle]) -> Set<Size> {
  var wanted = Wanted { starts: List.filled(@pairs.size, none) }
  for bundle in bundles { wanted.add(bundle, 0) }
  for i, pair in reverse @pairs {
    start = wanted.starts[i] else continue
    wanted.add(pair.halves.0, start)
    wanted.add(pair.halves.1, start)
  }

  wanted.findings
}

// `starts` says from which finding on each pair is wanted.
type Wanted { findings: Set<Size> = Set(), starts: List<Size?> }

fn Wanted.add(edit self, bundle: Bundle, from: Size) {
  start = max(from, start_of(bundle))
  match bundle {
    :one(only) => if start <= only { @findings.add(only) }
    :joined(i, _) => @starts[i] = min(@starts[i] else start, start)
  }
}

// Some findings, and the latest of them in each pair.
pub type Marks { findings: Set<Size>, latest: List<Size?> = [] }

pub fn Bundles.marked(self, take findings: Set<Size>) -> Marks {
  var marks = Marks { findings }
  for pair in @pairs {
    (a, b) = (marks.latest_in(pair.halves.0), marks.latest_in(pair.halves.1))
    marks.latest.push(if (a, b) is (some(x), some(y)) { max(x, y) } else { a else b })
  }

  marks
}

pub fn Marks.latest_in(self, bundle: Bundle) -> Size? {
  match bundle {
    :one(only) => if @findings.has(only) { only } else { none }
    :joined(i, start) => if @latest[i] is some(latest) and start <= latest { latest } else { none }
  }
}
