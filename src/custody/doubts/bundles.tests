import random

test "bundles have what plain sets would, and none is empty" (seed: u64) {
  var rng = random.new(seed), bundles = Bundles()
  var made = List.filled_by(12, i => (Bundle.one(i), Set<Size>.of([i])))
  for _ in 0..60 {
    (a, b) = (copy made[rng.below(made.size)], copy made[rng.below(made.size)])
    made.push((bundles.join(a.0, b.0), a.1.union(b.1)))

    start = rng.below(12)
    rest = a.1.filter(finding => finding >= start)
    expect (bundles.rest_of(a.0, start) is none) == rest.is_empty()
    if bundles.rest_of(a.0, start) is some(bundle) { made.push((bundle, rest)) }
  }

  wanted = Set.of(List<Size>.filled_by(3, _ => rng.below(12)))
  marks = bundles.marked(wanted)
  for (bundle, findings) in made {
    (other, others) = made[rng.below(made.size)]
    expect bundles.findings_in([bundle]) == findings
    expect bundles.findings_in([bundle, other]) == findings.union(others)
    expect marks.latest_in(bundle) == findings.intersection(wanted).keys().max()
  }
}
