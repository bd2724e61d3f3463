// Looks for uneven lines that fit, for a text whose even lines don't.
part of lettering

// Some lines that rest on an edge. `inner` counts the words in all but the outermost.
data Stack { height: F64, inner: Int }

// Lines that fit at the smallest size, if any way of breaking the words does. They're stacked from
// the edge that they rest on. An area only narrows away from there, so of all the stacks that hold
// the same words, just the lowest is worth building on.
fn tightest(words: [Word], area: [Point], room: Rect, rest: Rest) -> List<Line>? {
  count = words.size
  least_rooms = words.map(word => typesetting.least_room_for(word.phrase.text))
  var lowest = List<Stack?>.filled(count + 1, none)
  lowest[0] = Stack { height: 0.0, inner: 0 }
  for inner in 0..count {
    used = lowest[inner]?.height else continue
    var least = typesetting.no_room
    for held in inner + 1..=count {
      (start, end) = span(inner, held, count, rest)
      if words[start + 1..end].any(word => word.starts_line) { break }

      // A line is only set if it might fit, and might make a lower stack.
      least = typesetting.beside(least, least_rooms[if rest == :floor { start } else { end - 1 }])
      least_ink = typesetting.least_ink(least)
      best = lowest[held]?.height else F64.infinity()
      if used + line_breaks.with_tail(least_ink, end == count).height() >= best { continue }

      // This leaves out the room for tails, which a longer line won't need if it's the last.
      if not has_place(least_ink, used, area, room, rest) { break }
      ink = line_breaks.line_of(words[start..end], end == count).ink
      if used + ink.height() < best and has_place(ink, used, area, room, rest) {
        lowest[held] = Stack { height: used + ink.height(), inner }
      }
    }
  }

  var lines = List<Line>(), held = count
  while held > 0 {
    inner = (try lowest[held]).inner
    (start, end) = span(inner, held, count, rest)
    lines.push(line_breaks.line_of(words[start..end], end == count))
    held = inner
  }

  if rest == :floor { lines } else { lines.reversed() }
}

// The positions in the text of these words, which are counted from the edge that they rest on.
fn span(from: Int, to: Int, count: Int, rest: Rest) -> (Int, Int) {
  if rest == :floor { (count - to, count - from) } else { (from, to) }
}
