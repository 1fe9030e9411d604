// Reads and writes patterns in the run-length encoding that Golly and other Life programs use.
import big { Integer }
import ./pattern { Cell, Pattern }
import ./rule { Rule }
import ./shape { Shape, max_side }

// `line` is where its header is. It has no shape if it's empty, or too large to be a creature.
pub data Entry { line: Int, shape: Shape? }

pub data Malformed { line: Int, problem: Problem }

pub Malformed is Shown {
  fn text(self) -> LogLine { "line {@line}: {@problem.message}" }
}

pub table Problem | message: LogLine {
  bad_header      | "expected a pattern's header, as in x = 3, y = 3"
  bad_run         | "expected runs of b, o and $, as in 2bo$3o"
  early_end       | "a pattern's ! has to end its line"
  unfinished      | "the file ends inside this pattern, before its !"
}

const digits = ascii_set("0123456789")

// A line ends in a newline, a carriage return, or the pair of them.
pub fn entries(contents: [u8]) -> List<Entry> {
  var found = List<Entry>(), draft: Draft? = none, line = 0
  for spaced in contents.replace("\r\n", "\n").replace("\r", "\n").split('\n') {
    line += 1
    text = spaced.filter(byte => byte is not ' ' | '\t')
    if text.is_empty() or text[0] == '#' { continue }
    if edit draft is some(open) {
      is_finished = open.read(text) catch Problem(problem) { fail Malformed { line, problem } }
      if is_finished {
        found.push(Entry { line: open.line, shape: open.shape() })
        draft = none
      }
    } else if is_header(text) {
      draft = Draft { line }
    } else {
      fail Malformed { line, problem: :bad_header }
    }
  }

  if draft is some(open) { fail Malformed { line: open.line, problem: :unfinished } }
  found
}

fn is_header(text: [u8]) -> Bool {
  after_x = after_figure(text, "x=") else return false
  after_y = after_figure(after_x, ",y=") else return false
  after_y.is_empty() or after_y.starts_with(",rule=")
}

fn after_figure(text: [u8], label: Str) -> [u8]? {
  rest = try text.strip_prefix(label)
  end = rest.skip(0, digits)
  if end == 0 { none } else { rest[end..] }
}

// A pattern that's being read. Positions are measured from its first live cell. They're exact,
// since a small pattern may come after any amount of empty space.
type Draft {
  line: Int,
  count: Text = "",  // These are the digits of the next run.
  x: Integer = Integer.from_int(0),
  y: Integer = Integer.from_int(0),
  row_start: Integer = Integer.from_int(0),
  cells: List<Cell> = [],
  is_too_large: Bool = false,
}

// Reads a line of runs, and returns whether it's the last.
fn Draft.read(edit self, text: [u8]) -> Bool {
  for at, symbol in text {
    match symbol {
      '0'..='9' => @count.push(symbol)
      'b' | 'o' | '$' => @end_run(symbol)
      '!' if @count.is_empty() => {
        if at < text.size - 1 { fail Problem.early_end }
        return true
      }
      else => fail Problem.bad_run
    }
  }

  false
}

fn Draft.end_run(edit self, symbol: u8) {
  if @count.is_empty() { @count.push('1') }
  if @count.bytes.all(digit => digit == '0') { fail Problem.bad_run }
  if not @is_too_large {
    length = Integer.parse_decimal(@count, @count.size) else panic("a count is all digits")
    if symbol == 'o' { @add_cells(length) }
    if symbol == '$' { (@x, @y) = (@row_start, @y.add(length)) } else { @x = @x.add(length) }
  }

  @count.clear()
}

fn Draft.add_cells(edit self, length: Integer) {
  if @cells.is_empty() {
    (@row_start, @x, @y) = (@x.neg(), Integer.from_int(0), Integer.from_int(0))
  }

  (some(west), some(end), some(y)) = (nearby(@x), nearby(@x.add(length)), nearby(@y)) else {
    @is_too_large = true
    return
  }

  for x in west..end { @cells.push(Cell { y, x }) }
}

// Returns none if no Shape could reach so far from its first cell.
fn nearby(position: Integer) -> Int? {
  distance = try position.to_int()
  if -max_side <= distance <= max_side { distance } else { none }
}

fn Draft.shape(self) -> Shape? {
  if @is_too_large { none } else { Shape.of(Pattern(@cells)) }
}

// Returns a portrait's header, and then its runs in lines of at most `columns`.
pub fn write(portrait: Pattern, rule: Rule, columns: Int) -> List<Text> {
  var symbols = "", cursor = Cell { y: 0, x: 0 }
  for cell in portrait.at_origin().cells {
    dead_cells = if cell.y == cursor.y { cell.x - cursor.x } else { cell.x }
    symbols += "$".repeat(cell.y - cursor.y) + "b".repeat(dead_cells) + "o"
    cursor = Cell { ..cell, x: cell.x + 1 }
  }

  symbols += "!"
  bounds = portrait.bounds()
  var lines: List<Text> = ["x = {bounds.width}, y = {bounds.height}, rule = {rule.notation()}", ""]
  for run in symbols.bytes.chunks_by(symbol => symbol) {
    item = if run.size == 1 { "{Char(run[0])}" } else { "{run.size}{Char(run[0])}" }
    if lines[lines.size - 1].size + item.size > columns { lines.push("") }
    lines[lines.size - 1] += item
  }

  lines
}
