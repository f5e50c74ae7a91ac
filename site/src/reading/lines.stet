// A line of a paste, or several that have been put together as one.

// Lines count from 1.
pub data Line { text: Text, first: Int, last: Int, is_stacked: Bool = false }

// Each line starts where the one before it ended, and together they run from 1 to `end`.
pub spec fn run_to(lines: [Line], end: Int) -> Bool {
  (if lines.size == 0 {
    end == 0
  } else {
    lines[0].first == 1 and lines[lines.size - 1].last == end
  })
    and (every line in lines { 1 <= line.first <= line.last <= end })
    and every i in 1..lines.size { lines[i].first == lines[i - 1].last + 1 }
}

// A line that wasn't joined to another is as it was pasted.
pub spec fn is_untouched(line: Line, pasted: [Str]) -> Bool {
  if line.first == line.last {
    1 <= line.first <= pasted.size and line.text == pasted[line.first - 1]
  }
}
