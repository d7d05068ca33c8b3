// Slow and obvious versions of the spec's rules, for tests to compare the program with.
import ./timeline { Hit, Span }
import ./trigger { Rule }

// The events of a run that ends at `end`, each with its hits in the order given.
pub fn events(hits: [Hit], rule: Rule, end: Int) -> List<(Span, List<Hit>)> {
  var windows = List<Span>()
  for last in hits {
    in_window = hits.filter(hit => last.time - rule.window <= hit.time <= last.time)
    if Set.of(in_window.map(hit => hit.string)).size >= rule.threshold {
      start = max(last.time - rule.window - rule.margin, 0)
      windows.push(Span { start, end: min(last.time + rule.margin + 1, end) })
    }
  }

  var merged = List<Span>()
  for window in windows.sorted_by(span => span.start) {
    if edit merged.last() is some(last) and window.start < last.end {
      last.end = max(last.end, window.end)
    } else {
      merged.push(window)
    }
  }

  with_tails = List.filled_by(merged.size, at => {
    limit = merged.get(at + 1)?.start else end
    Span { start: merged[at].start, end: min(merged[at].end + rule.tail, limit) }
  })

  with_tails.map(span => (span, hits.filter(hit => span.start <= hit.time < span.end)))
}
