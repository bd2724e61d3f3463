// Decides whether a text has room at all, when it's too long for even lines.
part of lettering

const no_room = Rect { left: 0.0, top: 0.0, right: 0.0, bottom: alphabet.baseline }

// The least room that a character takes on any line, with the gap after it. A digit or a mark may
// be in felt-tip or in the font, depending on the words around it.
fn least_room(grapheme: Str) -> Rect {
  if grapheme == " " { return Rect { ..no_room, right: word_gap } }
  strokes = alphabet.strokes(grapheme) else {
    right = font_cell.right * F64(unicode.display_width(grapheme.trim()))
    return Rect { ..font.frame(grapheme, font_cell), left: 0.0, right }
  }

  drawn = geometry.bounds(strokes)
  if kind_of(grapheme) == :latin_letter {
    beside(no_room, Rect { ..drawn, right: drawn.right + letter_gap })
  } else {
    Rect { ..no_room, right: min(drawn.right + letter_gap, font_cell.right) }
  }
}

fn beside(first: Rect, second: Rect) -> Rect {
  Rect {
    left: 0.0,
    top: min(first.top, second.top),
    right: first.right + second.right,
    bottom: max(first.bottom, second.bottom),
  }
}

// This is much quicker to add up than a line is to set.
fn least_room_for(word: Word) -> Rect {
  graphemes = unicode.graphemes(word.phrase.text).list()
  var room = no_room
  for grapheme in graphemes { room = beside(room, least_room(grapheme)) }

  // After the font, a space is either in the run or beyond a gap.
  if graphemes.last_items(2) is [last, " "] and is_unknown(last) { room.right += letter_gap }
  room
}

// Whether the text would cover more than the whole area, even at the smallest size. This saves
// laying out a whole book, only to find that it doesn't fit. The margins make up for each line's
// last gap.
fn overflows(text: Str, area: [Point]) -> Bool {
  var left = geometry.area(area).abs() * (alphabet.baseline / smallest_size).powi(2)
  for word in unicode.words(text) {
    left -= word_gap * no_room.grown(spread).height()
    for grapheme in unicode.graphemes(word) {
      room = least_room(grapheme)
      left -= room.right * room.grown(spread).height()
      if left < 0.0 { return true }
    }
  }

  false
}

// Whether a line of the smallest size fits, with lines that are `used` high between it and the edge
// that they rest on.
fn has_place(ink: Rect, used: F64, area: [Point], room: Rect, rest: Rest) -> Bool {
  scale = smallest_size / alphabet.baseline
  top = top_of((used + ink.height()) * scale, smallest_size, room, rest)
    + if rest == :floor { 0.0 } else { used * scale }
  left = room.center().x - ink.width() * scale / 2.0
  box = Rect { left, top, right: left + ink.width() * scale, bottom: top + ink.height() * scale }
  geometry.encloses(area, box.outline(), margin)
}

// Some lines that rest on an edge. `inner` counts the words in all but the outermost.
data Stack { height: F64, inner: Int }

// Lines that fit at the smallest size, if any way of breaking the words does. They're stacked from
// the edge that they rest on. An area only narrows away from there, so of all the stacks that hold
// the same words, just the lowest is worth building on.
fn tightest(words: [Word], area: [Point], room: Rect, rest: Rest) -> List<Line>? {
  count = words.size
  least_rooms = words.map(word => least_room_for(word))
  var lowest = List<Stack?>.filled(count + 1, none)
  lowest[0] = Stack { height: 0.0, inner: 0 }
  for inner in 0..count {
    used = lowest[inner]?.height else continue
    var least = no_room
    for held in inner + 1..=count {
      (start, end) = span(inner, held, count, rest)
      if words[start + 1..end].any(word => word.starts_line) { break }

      // A line is only set if it might fit, and might make a lower stack.
      least = beside(least, least_rooms[if rest == :floor { start } else { end - 1 }])
      least_ink = Rect { ..least, right: least.right - word_gap - letter_gap }.grown(spread)
      best = lowest[held]?.height else F64.infinity()
      if used + with_tail(least_ink, end == count).height() >= best { continue }

      // This leaves out the room for tails, which a longer line won't need if it's the last.
      if not has_place(least_ink, used, area, room, rest) { break }
      ink = line_of(words[start..end], end == count).ink
      if used + ink.height() < best and has_place(ink, used, area, room, rest) {
        lowest[held] = Stack { height: used + ink.height(), inner }
      }
    }
  }

  var lines = List<Line>(), held = count
  while held > 0 {
    inner = (try lowest[held]).inner
    (start, end) = span(inner, held, count, rest)
    lines.push(line_of(words[start..end], end == count))
    held = inner
  }

  if rest == :floor { lines } else { lines.reversed() }
}

// The positions in the text of these words, which are counted from the edge that they rest on.
fn span(from: Int, to: Int, count: Int, rest: Rest) -> (Int, Int) {
  if rest == :floor { (count - to, count - from) } else { (from, to) }
}
