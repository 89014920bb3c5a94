// Runs of whole numbers. A stretch of footage is a span of frames, and a term is a span of days.
import json { Json }

// A span includes `from` and stops just before `to`, so two that meet share no number.
pub data Span is Json { from: Int, to: Int }

pub fn Span.has(self, n: Int) -> Bool { @from <= n < @to }

pub fn Span.size(self) -> Int { @to - @from }

pub fn Span.is_empty(self) -> Bool { @to <= @from }

pub fn Span.shifted(self, distance: Int) -> Span {
  Span { from: @from + distance, to: @to + distance }
}

// The part that both spans have, which may be empty.
pub fn Span.within(self, other: Span) -> Span {
  Span { from: max(@from, other.from), to: min(@to, other.to) }
}

pub fn Span.overlaps(self, other: Span) -> Bool { not @within(other).is_empty() }

pub spec fn any_has(spans: [Span], n: Int) -> Bool {
  any span in spans { span.from <= n < span.to }
}

// Tidy spans are in order, and none is empty or touches another. So each is as long as it can be.
pub spec fn are_tidy(spans: [Span]) -> Bool {
  (every span in spans { span.from < span.to })
    and (every later in 0..spans.size {
      every earlier in 0..later { spans[earlier].to < spans[later].from }
    })
}

// What's left of this span once the holes are taken out. They may overlap, and be in any order.
pub fn Span.without(self, holes: [Span]) -> List<Span> {
  claim every n: Int { any_has(result, n) == (@has(n) and not any_has(holes, n)) }
  claim every span in result { @from <= span.from < span.to <= @to }
  claim are_tidy(result)

  ordered = holes.sorted_by(hole => hole.from)
  var left = List<Span>(), next = @from
  for done, hole in ordered {
    invariant every n: Int {
      any_has(left, n) == (@has(n) and n < next and not any_has(ordered, n))
    }

    invariant every passed in ordered[..done] { passed.is_empty() or passed.to <= next }

    if hole.is_empty() { continue }
    before = Span { from: next, to: min(hole.from, @to) }
    if not before.is_empty() { left.push(before) }
    next = max(next, hole.to)
  }

  if next < @to { left.push(Span { from: next, to: @to }) }
  left
}

pub proof fn tidy_spans_fit(spans: [Span], end: Int) {
  require are_tidy(spans) and end >= 0
  require every span in spans { 0 <= span.from and span.to <= end }
  claim spans.size <= spans.sum(span => span.to - span.from) <= end

  if spans.last() is some(last) { tidy_spans_fit(spans[..spans.size - 1], last.from) }
}

pub proof fn tidy_spans_add_up(spans: [Span], end: Int) {
  require are_tidy(spans) and end >= 0
  require every span in spans { 0 <= span.from and span.to <= end }
  claim range_list(0, end).count(n => not any_has(spans, n))
    == end - spans.sum(span => span.to - span.from)

  last = spans.last() else return count_range(range_list(0, end), n => any_has(spans, n))
  rest = spans[..spans.size - 1]
  tidy_spans_add_up(rest, last.from)
  prove range_list(last.from, last.to).count(n => not any_has(spans, n)) == 0
  prove range_list(last.to, end).count(n => not any_has(spans, n)) == end - last.to
}
