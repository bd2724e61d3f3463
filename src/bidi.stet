// Unicode's bidirectional algorithm (UAX 9), for a line with no marks of direction. The comments
// give the numbers of its rules. A letter and its accents count as one character.
import ./bidi_class { Class }

pub type Flow = from_left | from_right

// What goes against the flow around it is one deeper. Even depths go from the left.
pub type Depth = Int where 0 <= it <= 2

pub fn flow_at(depth: Depth) -> Flow {
  if depth % 2 == 0 { :from_left } else { :from_right }
}

fn class_for(flow: Flow) -> Class {
  if flow == :from_left { :left } else { :right }
}

pub fn is_number(class: Class) -> Bool { class is :digit | :arabic_digit }

// To what stands beside it, a number counts as going from the right.
fn pull_of(class: Class) -> Flow? {
  if class == :left {
    :from_left
  } else if class == :right or is_number(class) {
    :from_right
  } else {
    none
  }
}

// W1 to W6: the marks in and beside a number join it, and any others are neutral.
pub fn with_numbers(chars: [Char], line: Flow) -> List<Class> {
  claim result.size == chars.size

  var classes = chars.map(c => bidi_class.of(c)), previous = class_for(line), is_arabic = false
  for edit class in classes {
    if class == :attached { class = previous }
    previous = class
    if class is :left | :right | :arabic_letter { is_arabic = class == :arabic_letter }
    if class == :arabic_letter { class = :right }
    if class == :digit and is_arabic { class = :arabic_digit }
  }

  for at in 1..classes.size - 1 {
    if classes[at - 1] == classes[at + 1]
        and (classes[at - 1], classes[at]) is (:digit, :sign | :separator)
          | (:arabic_digit, :separator) {
      classes[at] = classes[at - 1]
    }
  }

  for at in 1..classes.size {
    if classes[at] == :unit and classes[at - 1] == :digit { classes[at] = :digit }
  }

  for at in reverse 0..classes.size {
    if classes[at] == :unit and classes.get(at + 1) == :digit { classes[at] = :digit }
    if classes[at] is :sign | :unit | :separator { classes[at] = :neutral }
  }

  classes
}

// W7: digits go with the word before them, if that goes from the left.
pub fn join_digits_to_words(edit classes: [Class], line: Flow) {
  var word = class_for(line)
  for edit class in classes {
    if class is :left | :right { word = class }
    if class == :digit and word == :left { class = :left }
  }
}

const deepest_bracket = 63

// BD16: where each pair of brackets opens and closes, in the order that they open.
fn bracket_pairs(chars: [Char]) -> List<(Int, Int)> {
  var pairs = List<(Int, Int)>(), open = List<(Int, Char)>()
  for at, c in chars {
    if bidi_class.closer_of(c) is some(closer) {
      if open.size == deepest_bracket { return [] }
      open.push((at, closer))
    } else if open.find_last_where(((_, closer)) => closer == c) is some(found) {
      pairs.push((open[found].0, at))
      open.truncate(found)
    }
  }

  pairs.sorted()
}

// N0: a pair of brackets goes against the line if all that it holds does, and so does what's
// before.
pub fn settle_brackets(edit classes: [Class], chars: [Char], line: Flow) {
  for (opening, closing) in bracket_pairs(chars) {
    held = classes[opening..closing].filter_map(class => pull_of(class))
    if held.is_empty() { continue }
    before = classes[..opening].find_last_where(class => pull_of(class) is not none)
    is_against = not held.has(line) and before is some(at) and pull_of(classes[at]) != line
    classes[opening] = class_for(if is_against { held[0] } else { line })
    classes[closing] = classes[opening]
  }
}

// N1 to I2: what's still neutral goes against the line if its neighbors on both sides do.
pub fn depths_of(classes: [Class], line: Flow) -> List<Depth> {
  claim result.size == classes.size

  var pulls_after = List.filled(classes.size, line), after = line
  for at, class in reverse classes {
    after = pull_of(class) else after
    pulls_after[at] = after
  }

  var all = List<Depth>(), before = line
  for at, class in classes {
    before = pull_of(class) else before
    flow = if before == pulls_after[at] { before } else { line }
    all.push(match flow {
      :from_left => if line == :from_left { 0 } else { 2 }
      :from_right => if is_number(class) { 2 } else { 1 }
    })
  }

  all
}

// The depths at which a browser shows these characters.
pub fn depths(chars: [Char], line: Flow) -> List<Depth> {
  var classes = with_numbers(chars, line)
  join_digits_to_words(edit classes, line)
  settle_brackets(edit classes, chars, line)
  depths_of(classes, line)
}

// L2: the positions of things at these depths, as they stand on the page from left to right.
pub fn visual_order(all: [Depth]) -> List<Int> {
  var order = List.filled_by(all.size, at => at)
  for depth in [2, 1] {
    order = order
      .chunks_by(at => all[at] >= depth)
      .flat_map(stretch => if all[stretch[0]] >= depth { stretch.reversed() } else { copy stretch })
  }

  order
}

expect visual_order([0, 1, 1, 2, 2, 1, 0]) == [0, 5, 3, 4, 2, 1, 6]
expect depths("a ש(ש)1 b".char_list(), :from_left) == [0, 0, 1, 1, 1, 1, 2, 0, 0]
expect depths("ب 1-2 (a)b".char_list(), :from_right) == [1, 1, 2, 1, 2, 1, 1, 2, 1, 2]
