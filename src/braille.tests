import random

test "letters follow braille's decades" {
  expect transcribe("abcdefghij") == [1, 3, 9, 25, 17, 11, 27, 19, 10, 26]
  expect transcribe("klmnopqrst") == transcribe("abcdefghij").map(dots => dots | 0b100)
  expect transcribe("UVXYZ") == transcribe("abcde").map(dots => dots | 0b100100)
  expect transcribe("w") == [0b111010]
}

test "numbers are set apart from letters" {
  expect transcribe("Gate 10b") == cells("⠛⠁⠞⠑\u{2800}⠼⠁⠚⠰⠃")
  expect transcribe("2.5m 3-4") == cells("⠼⠃⠲⠑⠍\u{2800}⠼⠉⠤⠼⠙")
}

test "other characters have to be written as patterns" {
  expect transcribe("Café") fails NoBraille { character: 'é' }
  expect transcribe("Caf⠮") == cells("⠉⠁⠋⠮")
}

test "long labels are wrapped" {
  expect wrap(transcribe("main way out"), 4) == ["main", "way", "out"].map(line => transcribe(line))
  expect wrap(transcribe("platform"), 5) == ["platf", "orm"].map(line => transcribe(line))
}

test "a list of numbers that's longer than a line still reads as numbers" {
  expect wrap(transcribe("Stalls 101,102,103,104,105,106,107,108"), 24)
    == ["Stalls", "101,102,103,104,105,", "106,107,108"].map(line => transcribe(line))
  expect wrap(transcribe("101-102-103-104-1051"), 24)
    == ["101-102-103-104-", "1051"].map(line => transcribe(line))
}

// What a reader makes of one line. A sign that's cut in two is a question mark.
fn read_back(line: [Cell]) -> Text {
  var text = "", rest = line, in_number = false
  while not rest.is_empty() {
    sign = "abcdefghijk ,.-/&()".char_list().first_where(known => {
      rest.starts_with(transcribe("{known}") catch _ { panic("it has a sign") })
    })

    if in_number and sign is some('a'..='j') {
      text.add_int((Int(sign else 'a') - Int('a') + 1) % 10)
    } else if sign is some(character) {
      text.push_char(character)
      in_number = in_number and character is ',' | '.'
    } else if rest.size > 1 and (rest[..1] == cells("⠼") or rest[..1] == cells("⠰")) {
      in_number = rest[..1] == cells("⠼")
    } else {
      text.add("?")
    }

    rest = rest[if sign is some('/' | '&' | '(' | ')') { 2 } else { 1 }..]
  }

  text
}

type LineSize = Int where 3 <= it <= 24

test "each line of a label reads rightly by itself" (seed: u32, line_size: LineSize) {
  var rng = random.new(seed), label = "", numbers = List<Text>()
  joints = [",", ",", ",", ",", ".", "-", "/", "&", "(", " ", "a", "k"][..1 + rng.below(12)]
  for _ in 0..rng.below(15) {
    numbers.push("{rng.below(10.pow(1 + rng.below(6)))}")
    label.add("{numbers[numbers.size - 1]}{joints[rng.below(joints.size)]}")
  }

  lines = wrap(transcribe(label), line_size)
  heard = lines.map(read_back)
  expect lines.all(line => line.size <= line_size)
  expect heard.join("").replace(" ", "") == label.replace(" ", "")

  // A whole number is kept on one line, if there's room for it between its sign and a comma.
  if not label.has('.') {
    expect numbers.all(
      number => number.size + 2 > line_size or heard.any(line => line.contains(number))
    )
  }
}
