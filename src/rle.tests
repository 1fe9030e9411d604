import ./samples { drawn, glider, life, packed }

fn shape_of(runs: Str) -> Shape? {
  [entry] = entries("x = 1, y = 1\n{runs}") else panic("it's one pattern")
  entry.shape
}

fn refusal(contents: [u8]) -> Malformed? {
  _ = entries(contents) catch e { return e }
  none
}

test "a file holds any number of patterns, each known by its header's line" {
  expect entries(each("", "\n", " \t\r\n#C nothing yet")).is_empty()
  expect entries("#N Glider\nx = 3, y = 3\nbo$2bo$3o!\n\nx = 0, y = 0\n!\nx=2,y=2\n2o$\n2o!") == [
    Entry { line: 2, shape: packed(glider) },
    Entry { line: 5, shape: none },
    Entry { line: 7, shape: packed(samples.block) },
  ]
}

test "spaces, blank lines and comments are skipped wherever they are" {
  runs = each("bo$2bo$3o! \t\r\n", "b o$\r\n\n#C o!\n  # o\n2\nbo\t$3o\n!", "1b01o$bbob$ooo2$!")
  expect shape_of(runs) == packed(glider)
  expect shape_of("1 \n2o!") == packed(drawn("oooooooooooo"))
}

test "a header's figures and rule are ignored" {
  header = each("\tx=0,y=0\r", "x = 1, y = {"9".repeat(40)}, rule = B2/S:T9,9 !", "x=3,y=3,rule=")
  expect entries("{header}\nbo$2bo$3o!") == [Entry { line: 1, shape: packed(glider) }]
}

test "a comment or a rule needn't be UTF-8" {
  expect entries(concat(["#O G", [0xf6], "del\nx = 1, y = 1, rule = ", [0xff], "\no!"])).size == 1
}

test "a malformed file is refused, with its line" {
  (text, line, problem) = each(
    ("bo$2bo$3o!", 1, Problem.bad_header),
    ("\n#C\nx = 3\no!", 3, Problem.bad_header),
    ("x = , y = 3\no!", 1, Problem.bad_header),
    ("x = 3, y = -3\no!", 1, Problem.bad_header),
    ("x = 3, y = 3, size = 9\no!", 1, Problem.bad_header),
    ("x = 1, y = 1 o!", 1, Problem.bad_header),
    ("x = 1, y = 1\no!\nA dot", 3, Problem.bad_header),
    ("x = 1, y = 1\no\nbA!", 3, Problem.bad_run),
    ("x = 1, y = 1\no # a dot\n!", 2, Problem.bad_run),
    ("x = 1, y = 1\no\nx = 1, y = 1\no!", 3, Problem.bad_run),
    ("x = 1, y = 1\no3!", 2, Problem.bad_run),
    ("x = 1, y = 1\n00o!", 2, Problem.bad_run),
    ("x = 1, y = 1\n99o\n.!", 3, Problem.bad_run),
    ("x = 1, y = 1\no!o!", 2, Problem.early_end),
    ("x = 1, y = 1\no! #C a dot", 2, Problem.early_end),
    ("x = 1, y = 1\no!\n\nx = 1, y = 1\no$\no\n", 4, Problem.unfinished),
    ("#C\nx = 1, y = 1", 2, Problem.unfinished),
  )

  expect refusal(text) == Malformed { line, problem }
}

table FileLine | text: Str {
  blank        | ""
  spaces       | " \t"
  comment      | "#N Glider"
  header       | "x = 3, y = 3, rule = B3/S23"
  runs         | "bo$2"
  last_runs    | "bo$3o!"
}

table LineEnd     | text: Str {
  newline         | "\n"
  carriage_return | "\r"
  both            | "\r\n"
}

test "any mix of line ends reads as newlines do" (
  lines: List<(FileLine, LineEnd)>,
  last: FileLine,
) {
  var mixed = "", plain = ""
  for (line, end) in lines {
    // A newline that comes right after a carriage return doesn't end a line of its own.
    if mixed.ends_with("\r") and line is :blank and end is :newline { mixed.add(" ") }
    mixed.add("{line.text}{end.text}")
    plain.add("{line.text}\n")

    // Each start of the file is read, since most are soon malformed.
    (one, other) = (mixed + last.text, plain + last.text)
    expect refusal(one) == refusal(other)
    if refusal(other) is none { expect entries(one) == entries(other) }
  }
}

test "a pattern has a shape if its live cells fit in 62 by 62" {
  expect shape_of(each("62o!", "o61$o!", "61bo$o!", "o$61bo!", "30bo$o$61bo!")) is not none
  expect shape_of(each("63o!", "o62$o!", "62bo$o!", "o$62bo!", "30bo$o$62bo!")) is none
}

test "a count may be of any size" {
  huge = each("4000000000", "9223372036854775807", "18446744073709551616", "7".repeat(6000))
  expect shape_of(each("{huge}o!", "o{huge}bo!", "o{huge}$o!", "{huge}bo${huge}0bo!")) is none
  expect shape_of("{huge}${huge}bbo{huge}b${huge}b2bo${huge}b3o{huge}$!") == packed(glider)
}

test "RLE counts runs, and breaks its lines between them" {
  expect write(glider, life, 70) == ["x = 3, y = 3, rule = B3/S23", "bo$2bo$3o!"]
  expect write(drawn("oooooooooooo///..o"), life, 4)[1..] == ["12o", "3$2b", "o!"]
}

test "what a guide prints reads back" (bits: u64, gap: u8, columns: u8) {
  part = samples.from_bits(bits | 1)
  pattern = Pattern.union([part, part.moved(Cell { y: gap % 55, x: -Int(gap) / 5 })])
  lines = write(pattern, life, columns)
  expect entries(lines.join("\n")) == [Entry { line: 1, shape: packed(pattern) }]
}

test "a damaged file is read, or refused at one of its lines" (at: u8, byte: u8?) {
  var contents = copy "#N Glider\nx = 3, y = 3, rule = B3/S23\nbo$2bo$\n3o!\nx=0,y=0\n61b$9o!".bytes
  index = at % contents.size
  if byte is some(other) { contents[index] = other } else { contents.truncate(index) }
  line_ends = contents.count(one => one is '\n' | '\r') - Int(contents.contains("\r\n"))
  if refusal(contents) is some(found) { expect 1 <= found.line <= line_ends + 1 }
}
