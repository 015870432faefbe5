// Lays out a line as a viewer of right-to-left text does, by Unicode's bidirectional algorithm (UAX
// 9), whose rules the comments name. It leaves out embeddings, overrides, combining marks and the
// spaces that end a line, and knows just the Latin, Hebrew and Arabic scripts.

pub type Direction = left_to_right | right_to_left

type Class = left | right | arabic_letter | digit | arabic_digit | sign | separator | unit | neutral

table class_of(char: Char) -> Class {
  '0'..='9' or '\u{6f0}'..='\u{6f9}'   => :digit
  '\u{660}'..='\u{669}'                => :arabic_digit
  '\u{5d0}'..='\u{5ea}' or '\u{200f}'  => :right
  '\u{61b}'..='\u{64a}'                => :arabic_letter
  'a'..='z' or 'A'..='Z' or '\u{200e}' => :left
  '+' or '-'                           => :sign
  ',' or '.' or '/' or ':'             => :separator
  '%' or '$'                           => :unit
  else                                 => :neutral
}

pub fn without_marks(text: Str) -> Text {
  text.chars
    .filter(char => char is not '\u{61c}' | '\u{200e}' | '\u{200f}' | '\u{2066}'..='\u{2069}')
    .map(char => "{char}")
    .join("")
}

// A character, or a whole isolate, which is neutral to the text around it.
data Item { text: Text, class: Class }

// An isolate that isn't closed, or the end of one that wasn't opened, fails the test.
fn items_in(line: Str) -> List<Item> {
  var items = List<Item>(), open = List<Char>(), inside = ""
  for char in line.chars {
    if char == '\u{2069}' {
      opening = open.pop() else panic("an isolate was opened")
      if open.is_empty() {
        direction: Direction = match opening {
          '\u{2066}' => :left_to_right
          '\u{2067}' => :right_to_left
          else => own_direction(inside) else :left_to_right
        }

        items.push(Item { text: "{opening}{seen(inside, direction)}{char}", class: :neutral })
        inside = ""
        continue
      }
    }

    if not open.is_empty() { inside.push_char(char) }
    if char is '\u{2066}'..='\u{2068}' { open.push(char) }
    if open.is_empty() { items.push(Item { text: "{char}", class: class_of(char) }) }
  }

  expect open.is_empty()
  items
}

fn is_strong(class: Class) -> Bool { class is :left | :right | :arabic_letter }

// The direction that a viewer would guess from the text, if it has one (P2).
pub fn own_direction(text: Str) -> Direction? {
  first = try items_in(text).first_where(item => is_strong(item.class))
  if first.class == :left { :left_to_right } else { :right_to_left }
}

// W2 to W7. `edge` is the class of what's beyond either end of the line.
fn resolve_numbers(edit classes: List<Class>, edge: Class) {
  strong_before = List.filled_by(classes.size, at => classes[..at].last_where(is_strong) else edge)
  for at in 0..classes.size {
    if classes[at] == :digit and strong_before[at] == :arabic_letter { classes[at] = :arabic_digit }
    if classes[at] == :arabic_letter { classes[at] = :right }
  }

  for at in 1..classes.size - 1 {
    (before, class, after) = (classes[at - 1], classes[at], classes[at + 1])
    if (before, class, after) is (:digit, :sign | :separator, :digit)
        | (:arabic_digit, :separator, :arabic_digit) {
      classes[at] = before
    }
  }

  for at in 0..classes.size {
    if classes[at] == :unit
        and (classes[..at].last() == :digit
          or classes[at..].first_where(class => class != :unit) == :digit) {
      classes[at] = :digit
    }
  }

  for at in 0..classes.size {
    if classes[at] is :sign | :separator | :unit { classes[at] = :neutral }
    if classes[at] == :digit and strong_before[at] == :left { classes[at] = :left }
  }
}

// Digits that are left by now act on their neighbours as right-to-left letters do.
fn pulls_of(classes: [Class]) -> List<Class> {
  classes
    .filter(class => class != :neutral)
    .map(class => if class == :left { class } else { :right })
}

table mirrored(text: Str) -> Str {
  "["  => "]"
  "]"  => "["
  "("  => ")"
  ")"  => "("
  else => text
}

// BD16 and N0.
fn resolve_brackets(edit classes: List<Class>, items: [Item], edge: Class) {
  var open = List<Int>(), pairs = List<(Int, Int)>()
  for at, item in items {
    if item.text is "[" | "(" {
      open.push(at)
    } else if open.find_last_where(start => mirrored(items[start].text) == item.text)
        is some(depth) {
      pairs.push((open[depth], at))
      open.truncate(depth)
    }
  }

  for (start, end) in pairs.sorted() {
    inside = pulls_of(classes[start..end])
    if inside.is_empty() { continue }

    class = if inside.has(edge) { edge } else { pulls_of(classes[..start]).last() else edge }
    classes[start] = class
    classes[end] = class
  }
}

// N1 and N2.
fn resolved(classes: [Class], at: Int, edge: Class) -> Class {
  if classes[at] != :neutral { return classes[at] }

  before = pulls_of(classes[..at]).last() else edge
  if before == (pulls_of(classes[at..]).first() else edge) { before } else { edge }
}

// I1 and I2.
table level_of(page: Direction, class: Class) -> Int {
  :left_to_right | :left  => 0
  _              | :right => 1
  _              | _      => 2
}

// Returns what a reader sees of the line, from left to right.
pub fn seen(line: Str, page: Direction) -> Text {
  edge: Class = if page == :left_to_right { :left } else { :right }
  items = items_in(line)
  var classes = items.map(item => item.class)
  resolve_numbers(edit classes, edge)
  resolve_brackets(edit classes, items, edge)
  var placed = List.filled_by(items.size, at => {
    level = level_of(page, resolved(classes, at, edge))
    (level, Text(if level == 1 { mirrored(items[at].text) } else { items[at].text }))
  })

  // L2.
  for lowest in [2, 1] {
    placed = placed
      .chunks_by(item => item.0 >= lowest)
      .flat_map(run => if run[0].0 >= lowest { run.reversed() } else { copy run })
  }

  without_marks(placed.map(item => item.1).join(""))
}

// These are what FriBidi and ICU show.
test seen {
  "a  \u{5d0}\u{5d1}  4.9  17.8[e]", :left_to_right           => "a  17.8  4.9  \u{5d1}\u{5d0}[e]"
  "a  \u{661}\u{662}  \u{663}\u{664}", :left_to_right         => "a  \u{663}\u{664}  \u{661}\u{662}"
  "Men  Women", :right_to_left                                => "Men  Women"
  "  12  -3.2[1]", :right_to_left                             => "[1]3.2-  12  "
  "\u{2068}Men\u{2069}  \u{2066}-3.2\u{2069}", :right_to_left => "-3.2  Men"
  "\u{645}\u{200e}  12", :left_to_right                       => "\u{645}  12"
}
