test "letters follow braille's decades" {
  expect transcribe("abcdefghij") == [1, 3, 9, 25, 17, 11, 27, 19, 10, 26]
  expect transcribe("klmnopqrst") == transcribe("abcdefghij").map(dots => dots | 0b100)
  expect transcribe("UVXYZ") == transcribe("abcde").map(dots => dots | 0b100100)
  expect transcribe("w") == [0b111010]
}

test "numbers are set apart from letters" {
  expect transcribe("Gate 10b") == cells("⠛⠁⠞⠑\u{2800}⠼⠁⠚⠰⠃")
  expect transcribe("2.5m 3-4") == cells("⠼⠃⠲⠑⠍\u{2800}⠼⠉⠤⠼⠙")
}

test "other characters have to be written as patterns" {
  expect transcribe("Café") fails NoBraille { character: 'é' }
  expect transcribe("Caf⠮") == cells("⠉⠁⠋⠮")
}

test "long labels are wrapped" {
  expect wrap(transcribe("main way out"), 4) == ["main", "way", "out"].map(line => transcribe(line))
  expect wrap(transcribe("platform"), 5) == ["platf", "orm"].map(line => transcribe(line))
}

test "a list of numbers that's longer than a line still reads as numbers" {
  expect wrap(transcribe("Stalls 101,102,103,104,105,106,107,108"), 24)
    == ["Stalls", "101,102,103,104,105,", "106,107,108"].map(line => transcribe(line))
  expect wrap(transcribe("101-102-103-104-1051"), 24)
    == ["101-102-103-104-", "1051"].map(line => transcribe(line))
}
