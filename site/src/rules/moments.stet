// A set of times, counted in frames.
import ./cue { Span }

// The spans are in order, and don't touch.
pub type Moments { pub readonly spans: List<Span> = [] }

pub fn Moments.new() -> Moments { Moments {} }

pub fn Moments.only(time: Int) -> Moments {
  Moments { spans: [Span { start: time, end: time + 1 }] }
}

pub fn Moments.add(edit self, span: Span) {
  // Spans mostly come in order, and then there's no need to search.
  if @spans.is_empty() or @spans[@spans.size - 1].end < span.start { return @spans.push(span) }
  if edit @spans.last() is some(last) and last.start <= span.start {
    last.end = max(last.end, span.end)
    return
  }

  from = @spans.partition_point(other => other.end < span.start)
  to = @spans.partition_point(other => other.start <= span.end)
  joined = if from < to {
    Span { start: min(span.start, @spans[from].start), end: max(span.end, @spans[to - 1].end) }
  } else {
    span
  }

  @spans.remove_range(from, to)
  @spans.insert(from, joined)
}

pub fn Moments.first_from(self, time: Int) -> Int? {
  span = try @spans.get(@spans.partition_point(other => other.end <= time))
  max(span.start, time)
}

pub fn Moments.last_until(self, time: Int) -> Int? {
  span = try @spans.get(@spans.partition_point(other => other.start <= time) - 1)
  min(span.end - 1, time)
}

pub fn Moments.has(self, time: Int) -> Bool { @first_from(time) == time }

type Small = Int where 0 <= it <= 20

test "it agrees with a plain set" (added: List<(Small, Small)>, time: Small) {
  var moments = Moments(), plain = List<Int>()
  for (start, more) in added {
    end = start + more / 4 + 1
    moments.add(Span { start, end })
    for each_time in start..end { plain.push(each_time) }
  }

  expect moments.first_from(time) == plain.filter(other => other >= time).min()
  expect moments.last_until(time) == plain.filter(other => other <= time).max()
}
