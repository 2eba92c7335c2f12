// Turns a label into uncontracted Unified English Braille, without capital signs.

// Bit n is the cell's dot n + 1, as in Unicode. Dots 1 to 3 run down its left side.
pub type Cell = u8

pub const space: Cell = 0

pub data NoBraille { character: Char }

const letters = cells("⠁⠃⠉⠙⠑⠋⠛⠓⠊⠚⠅⠇⠍⠝⠕⠏⠟⠗⠎⠞⠥⠧⠺⠭⠽⠵")
const digits = cells("⠚⠁⠃⠉⠙⠑⠋⠛⠓⠊")
const number_sign = cells("⠼")
const letter_sign = cells("⠰")
const comma = cell('⠂')

// The cells that carry on a number, and those that only change the meaning of the next one.
const in_numbers = digits + cells("⠂⠲")
const prefixes = cells("⠼⠈⠘⠸⠐⠨⠰⠠")

table punctuation(character: Char) -> Str? {
  ' '         => "\u{2800}"
  ','         => "⠂"
  '.'         => "⠲"
  '-'         => "⠤"
  '\'' or '’' => "⠄"
  ':'         => "⠒"
  '/'         => "⠸⠌"
  '&'         => "⠈⠯"
  '('         => "⠐⠣"
  ')'         => "⠐⠜"
  else        => none
}

fn cell(pattern: Char) -> Cell { u8(Int(pattern) - 0x2800) }

fn cells(patterns: Str) -> List<Cell> { patterns.char_list().map(cell) }

// Unicode's six-dot patterns stand for themselves, so any other code can be written by hand.
pub fn transcribe(text: Str) -> List<Cell> {
  var written = List<Cell>(), in_number = false
  for character in text.lower_ascii().chars {
    match character {
      '0'..='9' => {
        if not in_number { written.extend(number_sign) }
        written.push(digits[Int(character) - Int('0')])
      }
      'a'..='z' => {
        // The first ten letters would be read as more digits.
        if in_number and character <= 'j' { written.extend(letter_sign) }
        written.push(letters[Int(character) - Int('a')])
      }
      '\u{2800}'..='\u{283f}' => written.push(cell(character))
      else => written.extend(cells(punctuation(character) else fail NoBraille { character }))
    }

    in_number = character is '0'..='9' or (in_number and character is ',' | '.')
  }

  written
}

// Blank cells print as nothing, so this is all that a reader can tell labels apart by.
pub fn words(label: [Cell]) -> List<List<Cell>> {
  label.split(space).filter(word => not word.is_empty()).map(word => copy word)
}

// Breaks lines at spaces, or inside a word that's longer than a line. A number that's carried over
// gets its sign again, or its digits would be read as letters.
pub fn wrap(label: [Cell], line_size: Size) -> List<List<Cell>> {
  require line_size >= 2

  var lines = List<List<Cell>>(), rest = label, carried = List<Cell>()
  while carried.size + rest.size > line_size {
    too_long = concat([carried, rest[..line_size + 1 - carried.size]])
    gap = too_long.find_last(space)
    end = gap else best_break(too_long)
    lines.push(too_long[..end])
    rest = rest[end - carried.size + Int(gap is not none)..]
    carried = if splits_number(too_long, end) { number_sign } else { [] }
  }

  lines.push(carried + rest)
  lines
}

// From the worst place to break a word to the best.
type Break = in_sign | in_number | after_comma | between_signs

// The last of the best places.
fn best_break(word: [Cell]) -> Size {
  places = List.filled_by(word.size - 1, n => n + 1)
  places.max_by(at => (Int(break_before(word, at)), at)) else panic("it has two cells")
}

fn break_before(word: [Cell], at: Size) -> Break {
  if prefixes.has(word[at - 1]) { return :in_sign }
  if not splits_number(word, at) { return :between_signs }
  if word[at - 1] == comma { :after_comma } else { :in_number }
}

fn splits_number(line: [Cell], at: Size) -> Bool {
  in_numbers.has(line[at])
    and line[..at].last_where(earlier => not in_numbers.has(earlier)) == number_sign[0]
}
