// Sets of findings that share their parts. A reused container hands all of its findings to each
// thing that comes out of it, so making a set from others can't cost more as they grow.

// One finding, or those in either half of a pair from `start` on. A bundle is never empty.
pub type Bundle = one(finding: Size) | joined(pair: Size, start: Size)

// `last` is the latest finding in either half.
data Pair { halves: (Bundle, Bundle), last: Size }

pub type Bundles { pairs: List<Pair> = [] }
  claim are_built_up(@pairs)

// A pair's halves are made of earlier pairs.
spec fn are_built_up(pairs: [Pair]) -> Bool {
  every i, pair in pairs {
    is_half(pairs, i, pair.halves.0, pair.last) and is_half(pairs, i, pair.halves.1, pair.last)
  }
}

spec fn is_half(pairs: [Pair], count: Int, half: Bundle, last: Size) -> Bool {
  match half {
    :one(only) => only <= last
    :joined(i, _) => i < count and pairs.get(i) is some(pair) and pair.last <= last
  }
}

pub fn Bundles.new() -> Bundles { Bundles {} }

pub spec fn Bundles.has(self, bundle: Bundle, finding: Int) -> Bool {
  holds(@pairs, @pairs.size, bundle, finding)
}

// Every earlier bundle still has all of its findings.
pub spec fn Bundles.keeps_all(self, before: Bundles) -> Bool {
  every bundle: Bundle {
    every finding: Int {
      if before.has(bundle, finding) { @has(bundle, finding) }
    }
  }
}

spec fn holds(pairs: [Pair], count: Int, bundle: Bundle, finding: Int) -> Bool {
  decreases count

  match bundle {
    :one(only) => finding == only
    :joined(i, start) => start <= finding
      and i < count
      and pairs.get(i) is some(pair)
      and (holds(pairs, i, pair.halves.0, finding) or holds(pairs, i, pair.halves.1, finding))
  }
}

proof fn ends_at_last(pairs: [Pair], count: Int, bundle: Bundle, last: Size, finding: Int) {
  require are_built_up(pairs) and is_half(pairs, count, bundle, last)
  claim if holds(pairs, count, bundle, finding) { finding <= last }
  decreases count

  if bundle is :joined(i, _) {
    ends_at_last(pairs, i, pairs[i].halves.0, pairs[i].last, finding)
    ends_at_last(pairs, i, pairs[i].halves.1, pairs[i].last, finding)
  }
}

proof fn more_pairs_keep_all(before: Bundles, after: Bundles) {
  require before.pairs.is_prefix_of(after.pairs)
  claim after.keeps_all(before)

  prove every bundle: Bundle {
    every finding: Int {
      if before.has(bundle, finding) { after.has(bundle, finding) }
    }
  } by {
    still_holds(before.pairs, after.pairs, before.pairs.size, after.pairs.size, bundle, finding)
  }
}

proof fn still_holds(
  pairs: [Pair],
  more: [Pair],
  count: Int,
  higher: Int,
  bundle: Bundle,
  finding: Int,
) {
  require pairs.is_prefix_of(more) and count <= higher
  claim if holds(pairs, count, bundle, finding) { holds(more, higher, bundle, finding) }
  decreases count

  if bundle is :joined(i, _) and i < count and pairs.get(i) is some(pair) {
    still_holds(pairs, more, i, i, pair.halves.0, finding)
    still_holds(pairs, more, i, i, pair.halves.1, finding)
  }
}

fn start_of(bundle: Bundle) -> Size {
  match bundle {
    :one(start) | :joined(_, start) => start
  }
}

fn Bundles.last_of(self, bundle: Bundle) -> Size {
  claim every finding: Int {
    if @has(bundle, finding) { finding <= result }
  } by {
    ends_at_last(@pairs, @pairs.size, bundle, result, finding)
  }

  match bundle {
    :one(only) => only
    :joined(i, _) => @pairs[i].last
  }
}

// The findings that are in either. All that was in one box asks for the same pair in turn.
pub fn Bundles.join(edit self, a: Bundle, b: Bundle) -> Bundle {
  claim every finding: Int {
    @has(result, finding) == (@has(a, finding) or @has(b, finding))
  }

  claim @keeps_all(old self) by { more_pairs_keep_all(old self, self) }

  if @plainly_includes(a, b) { return a }
  if @plainly_includes(b, a) { return b }
  if @pairs.last()?.halves != (a, b) {
    @pairs.push(Pair { halves: (a, b), last: max(@last_of(a), @last_of(b)) })
  }

  :joined(@pairs.size - 1, min(start_of(a), start_of(b)))
}

fn Bundles.plainly_includes(self, whole: Bundle, part: Bundle) -> Bool {
  :joined(i, start) = whole else return whole == part
  (a, b) = @pairs[i].halves
  start <= start_of(part) and (part == a or part == b or (part is :joined(j, _) and i == j))
}

// A bundle's findings from `start` on, if it has any.
pub fn Bundles.rest_of(self, bundle: Bundle, start: Size) -> Bundle? {
  claim every finding: Int {
    (result is some(rest) and @has(rest, finding)) == (@has(bundle, finding) and start <= finding)
  }

  if @last_of(bundle) < start { return none }
  if bundle is :joined(i, own) { :joined(i, max(own, start)) } else { bundle }
}

// The findings in any of these bundles. Each pair is read only once.
pub fn Bundles.findings_in(self, bundles: [Bundle]) -> Set<Size> {
  claim every finding: Size {
    result.has(finding) == any bundle in bundles { @has(bundle, finding) }
  }

  var wanted = Wanted { starts: List.filled(@pairs.size, none) }
  for done, bundle in bundles {
    invariant wanted.starts.size == @pairs.size
    invariant every finding: Size {
      wanted.has(self, @pairs.size, finding) == any it in bundles[..done] { @has(it, finding) }
    }

    wanted.add(bundle, 0)
  }

  for i, pair in reverse @pairs {
    invariant every finding: Size {
      wanted.has(self, i, finding) == any bundle in bundles { @has(bundle, finding) }
    }

    start = wanted.starts[i] else continue
    wanted.add(pair.halves.0, start)
    wanted.add(pair.halves.1, start)
  }

  wanted.findings
}

// `starts` says from which finding on each pair is wanted.
type Wanted { findings: Set<Size> = Set(), starts: List<Size?> }

// This leaves out the pairs from `count` on.
spec fn Wanted.has(self, bundles: Bundles, count: Int, finding: Size) -> Bool {
  @findings.has(finding) or any i in 0..count {
    @starts.get(i) is some(some(start)) and bundles.has(:joined(i, start), finding)
  }
}

fn Wanted.add(edit self, bundle: Bundle, from: Size) {
  claim @starts.size == old @starts.size
  claim every bundles: Bundles {
    every count: Size {
      every finding: Size {
        if bundle is not :joined(i, _) or i < count {
          @has(bundles, count, finding)
            == ((old self).has(bundles, count, finding)
              or (from <= finding and bundles.has(bundle, finding)))
        }
      }
    }
  }

  start = max(from, start_of(bundle))
  match bundle {
    :one(only) => if start <= only { @findings.add(only) }
    :joined(i, _) => @starts[i] = min(@starts[i] else start, start)
  }
}

// Some findings, and the latest of them in each pair.
pub type Marks { findings: Set<Size>, latest: List<Size?> = [] }

pub spec fn Bundles.has_any(self, bundle: Bundle, findings: Set<Size>) -> Bool {
  any finding: Size { @has(bundle, finding) and findings.has(finding) }
}

spec fn Bundles.is_latest(self, latest: Size?, bundle: Bundle, findings: Set<Size>) -> Bool {
  (if latest is some(last) { @has(bundle, last) and findings.has(last) }) and every finding: Size {
    if @has(bundle, finding) and findings.has(finding) { latest is some(last) and finding <= last }
  }
}

pub fn Bundles.marked(self, findings: Set<Size>) -> Marks {
  claim every bundle: Bundle {
    (result.latest_in(bundle) is not none) == @has_any(bundle, findings)
  }

  var marks = Marks { findings }
  for done, pair in @pairs {
    invariant marks.latest.size == done and marks.findings == findings
    invariant every i in 0..done { @is_latest(marks.latest[i], :joined(i, 0), findings) }

    (a, b) = (marks.latest_in(pair.halves.0), marks.latest_in(pair.halves.1))
    marks.latest.push(if (a, b) is (some(x), some(y)) { max(x, y) } else { a else b })
  }

  marks
}

pub fn Marks.latest_in(self, bundle: Bundle) -> Size? {
  match bundle {
    :one(only) => if @findings.has(only) { only } else { none }
    :joined(i, start) => if @latest.get(i) is some(some(latest)) and start <= latest {
      latest
    } else {
      none
    }
  }
}
