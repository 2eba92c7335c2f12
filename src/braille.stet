// Turns a label into uncontracted Unified English Braille, without capital signs.

// Bit n is the cell's dot n + 1, as in Unicode. Dots 1 to 3 run down its left side.
pub type Cell = u8

pub const space: Cell = 0

pub data NoBraille { character: Char }

const letters = cells("⠁⠃⠉⠙⠑⠋⠛⠓⠊⠚⠅⠇⠍⠝⠕⠏⠟⠗⠎⠞⠥⠧⠺⠭⠽⠵")
const digits = cells("⠚⠁⠃⠉⠙⠑⠋⠛⠓⠊")
const number_sign = cells("⠼")
const letter_sign = cells("⠰")

table punctuation(character: Char) -> Str? {
  ' '         => "\u{2800}"
  ','         => "⠂"
  '.'         => "⠲"
  '-'         => "⠤"
  '\'' or '’' => "⠄"
  ':'         => "⠒"
  '/'         => "⠸⠌"
  '&'         => "⠈⠯"
  '('         => "⠐⠣"
  ')'         => "⠐⠜"
  else        => none
}

fn cell(pattern: Char) -> Cell { u8(Int(pattern) - 0x2800) }

fn cells(patterns: Str) -> List<Cell> { patterns.char_list().map(cell) }

// Unicode's six-dot patterns stand for themselves, so any other code can be written by hand.
pub fn transcribe(text: Str) -> List<Cell> {
  var written = List<Cell>(), in_number = false
  for character in text.lower_ascii().chars {
    match character {
      '0'..='9' => {
        if not in_number { written.extend(number_sign) }
        written.push(digits[Int(character) - Int('0')])
      }
      'a'..='z' => {
        // The first ten letters would be read as more digits.
        if in_number and character <= 'j' { written.extend(letter_sign) }
        written.push(letters[Int(character) - Int('a')])
      }
      '\u{2800}'..='\u{283f}' => written.push(cell(character))
      else => written.extend(cells(punctuation(character) else fail NoBraille { character }))
    }

    in_number = character is '0'..='9' or (in_number and character is ',' | '.')
  }

  written
}

// Breaks lines at spaces, or inside a word that's longer than a line.
pub fn wrap(label: [Cell], line_size: Size) -> List<List<Cell>> {
  require line_size >= 1

  var lines = List<List<Cell>>(), rest = label
  while rest.size > line_size {
    gap = rest[..line_size + 1].find_last(space)
    lines.push(rest[..gap else line_size])
    rest = if gap is some(at) { rest[at + 1..] } else { rest[line_size..] }
  }

  lines.push(rest)
  lines
}
