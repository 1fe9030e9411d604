// Draws creatures as lines of text.
import ./pattern { Bounds, Cell, Pattern }
import ./species { Species }

const max_frames = 5
const frame_gap = "   "

// A frame with a longer side than this is drawn at half the scale.
const max_full_scale_side = 16

// Draws the portrait, and beside it as many moments of one period as fit in `columns`. All frames
// show the same stretch of ground, so that the creature can be seen to cross it.
pub fn film_strip(species: Species, columns: Int) -> List<Text> {
  period = species.gait.period
  var phases: List<Pattern> = [species.portrait]
  for age in 0..period { phases.push(phases[age].next(species.rule)) }

  for intervals in reverse 1..min(max_frames, period + 1) {
    strip = side_by_side(phases, List.filled_by(intervals + 1, i => i * period / intervals))
    if strip.all(line => line.char_count() <= columns) { return strip }
  }

  side_by_side(phases, [0])
}

fn side_by_side(phases: [Pattern], ages: [Int]) -> List<Text> {
  ground = Pattern.union(ages.map(age => phases[age])).bounds()
  var lines = List<Text>()
  for age in ages {
    var frame = picture(phases[age], ground)
    frame.push("gen {age}")
    width = max(frame[0].char_count(), frame[frame.size - 1].char_count())
    lines.grow_to(frame.size, "")
    for i, line in frame {
      lines[i] += line + " ".repeat(width - line.char_count()) + frame_gap
    }
  }

  lines.map(line => copy line.trim_end())
}

// A character is about twice as tall as it's wide, so a square cell is either two of them side by
// side, or half of one. Half a character has no room for a dot, so there a fence marks the ground.
fn picture(pattern: Pattern, ground: Bounds) -> List<Text> {
  is_full_scale = max(ground.width, ground.height) <= max_full_scale_side
  rows_per_line = if is_full_scale { 1 } else { 2 }
  List.filled_by(ground.height.ceil_div(rows_per_line), index => {
    var line = ""
    for x in 0..ground.width {
      cell = ground.corner.plus(Cell { y: index * rows_per_line, x })
      line += glyph(is_full_scale, pattern.has(cell), pattern.has(Cell { ..cell, y: cell.y + 1 }))
    }

    if is_full_scale { line } else { "┊{line}┊" }
  })
}

table glyph(is_full_scale: Bool, is_alive: Bool, is_alive_below: Bool) -> Str {
  true  | true  | _     => "██"
  true  | false | _     => "· "
  false | true  | true  => "█"
  false | true  | false => "▀"
  false | false | true  => "▄"
  false | false | false => " "
}
