import ./spans { Span }

type Small = Int where 1 <= it <= 6

fn trace_of(numbers: [Small; 3]) -> Trace {
  [origin, a, b] = numbers
  Trace { origin, span: Span { first: min(a, b), last: max(a, b) } }
}

fn share(a: Trace, b: Trace) -> Bool {
  a.origin == b.origin and a.span.first <= b.span.last and b.span.first <= a.span.last
}

test "a set overlaps just what one of its traces does, and has nothing twice" (
  members: List<[Small; 3]>,
  other: [Small; 3],
) {
  (listed, probe) = (members.map(trace_of), trace_of(other))
  set = Traces(listed)
  expect set.overlaps(probe) == listed.any(trace => share(trace, probe))
  for trace in listed { expect set.sorted.count(each => share(each, trace)) == 1 }
}
