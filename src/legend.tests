test "rows with one name are one feature" {
  legend = parse(
    "\u{feff}name,color,texture\r\nFloor,white,Blank\r\n Stalls , #f80 ,\r\n,,\r\n\r\nFloor,#eeeeee,blank\r\n"
  )
  expect legend.entries.map(entry => (entry.name, entry.pinned))
    == [("Floor", :blank), ("Stalls", none)]
  expect legend.swatches.map(swatch => (swatch.color, swatch.feature))
    == [(0xffffff, 0), (0xff8800, 1), (0xeeeeee, 0)]
}

fn refusal(text: Str) -> Text {
  _ = parse(text) catch e { return "{e}" }
  "accepted"
}

test "the header has to name known columns" {
  expect refusal("color,name\nred,A") == "accepted"
  expect refusal("red,A") == "line 1: the first row has to name the columns color and name"
  expect refusal("color,name,txture\nred,A,solid").starts_with("line 1: \"txture\" isn't a column")
  expect refusal("color,name\n") == "line 1: the legend has no colors"
}

test "a mistake is reported with its line" {
  (row, message) = each(
    ("blue,,", "the name is missing"),
    ("bleu,B,", "\"bleu\" isn't a color, such as #ff8800 or orange"),
    ("#0000ff80,B,", "#0000ff80 isn't opaque"),
    ("#f00,B,", "#f00 is listed twice"),
    ("blue,A,grid fine", "A already has the texture solid"),
    ("blue,B,solid", "solid already means A. To share it, use the same name"),
  )
  expect refusal("color,name,texture\nred,A,solid\n{row}") == "line 3: {message}"
}

test "an unknown texture is answered with the known ones" {
  expect refusal("color,name,texture\nred,A,waves")
    .starts_with("line 2: \"waves\" isn't a texture. They are dots_fine, ")
}

test "there can be 16 features, and no more" {
  rows = List.filled_by(15, n => "#{n.hex(6)},Place {n},")
  start = "color,name,texture\nwhite,Floor,blank\nred,Wall,solid\n"
  expect refusal(start + rows[..14].join("\n")) == "accepted"
  expect refusal(start + rows.join("\n"))
    == "line 18: there can be only 16 names, so give some colors the same name"
  expect refusal("color,name,texture\n" + rows.join("\n"))
    == "line 16: there are only 14 patterns, so make a name blank or solid"
}

test "a line goes to one name, which counts among the 16 and needs no pattern" {
  rows = List.filled_by(15, n => "#{n.hex(6)},Place {n},")
  start = "color,name,texture\nred,Wall,line\n"
  expect refusal(start + "white,Floor,blank\n" + rows[..14].join("\n")) == "accepted"
  expect refusal(start + "white,Floor,blank\nblue,Stairs,solid\n" + rows[..14].join("\n"))
    .contains("only 16 names")
  expect refusal(start + rows.join("\n")).contains("only 14 patterns")
  expect refusal(start + "blue,Fence,line").contains("line already means Wall")
}

test "a label is the name, unless the braille column gives another" {
  legend = parse("color,name,braille\nred,Bar,\nblue,Café,caf⠮\ngreen,Café,")
  expect legend.entries.map(entry => entry.label)
    == ["bar", "caf⠮"].map(text => braille.transcribe(text))
}

test "every feature needs one label of its own" {
  (row, message) = each(
    ("blue,Café,", "\"é\" has no sign here, so respell it in the braille column"),
    ("blue,BAR,", "BAR and Bar are the same in braille"),
    ("blue,Pub,⠃⠁⠗\u{2800}", "Pub and Bar are the same in braille"),
    ("blue,Bar,pub", "Bar already has other braille"),
  )
  expect refusal("color,name,braille\nred,Bar,\n{row}") == "line 3: {message}"
}

test "two labels are refused just when they have the same word" {
  (first, second) = (each("bar", "⠃⠁⠗"), each("Bar", "bat"))
  (before, after) = (each("", " ", "\u{2800}", "\u{2800} "), each("", " ", " \u{2800}\u{2800}"))
  rows: List<Text> = ["red,A,{first}", "blue,B,{before}{second}{after}"]
  answer = refusal("color,name,braille\n" + each(rows, rows.reversed()).join("\n"))
  expect if second == "Bar" {
    answer.ends_with("the same in braille")
  } else {
    answer == "accepted"
  }
}
