// Draws the ridge around the hiker, with each pace's digit and a ruler beneath it.
import extra/tui { Color, Frame, Style }
import ./fraction { Digit }
import ./pace { Pace }
import ./sights { Sighting }
import ./trail { Trail }

const pace_columns = 5
const ruler_paces = 5

// Above the ridge there's room for the hiker and a label, and below it the digits and the ruler.
const sky_rows = 2
const caption_rows = 2
const max_ridge_rows = 16

const blocks = [" ", "▁", "▂", "▃", "▄", "▅", "▆", "▇", "█"]
const water: Color = :numbered(33)
const faint = Style { color: :numbered(244) }
const marked = Style { color: :numbered(170), bold: true }
const bright = Style { color: :numbered(208), bold: true }

// The sun is in the west, so a slope that falls to the east is in shadow.
table Zone | sunlit: u8 | shaded: u8 {
  forest   | 28         | 22
  meadow   | 70         | 64
  scrub    | 143        | 101
  rock     | 247        | 242
  snow     | 189        | 146
}

// Where things go on a frame. Heights are measured in eighths of a row.
type Layout { center: Pace, center_column: Int, ground_row: Int, ridge_rows: Int }

fn Layout.column_of(self, pace: Int) -> Int { @center_column + (pace - @center) * pace_columns }

// Even a 0 has some ground under it.
fn Layout.eighths(self, height: Digit) -> Int { (height + 1) * @ridge_rows / 2 }

fn Layout.row_above(self, eighths: Int) -> Int { @ground_row - eighths.ceil_div(8) }

fn Layout.color_at(self, level: Int, is_shaded: Bool) -> Color {
  zone = Zone.all[level * Zone.all.size / @ridge_rows]
  :numbered(if is_shaded { zone.shaded } else { zone.sunlit })
}

// How many paces to each side of the hiker are needed to fill a frame of this width.
pub fn reach(columns: u16) -> u16 { columns / 2 / pace_columns + 1 }

pub fn draw(edit frame: Frame, trail: Trail, hiker: Pace) {
  claim before draw_ground(_, view, ground, _) {
    view.center == hiker
      and view.center_column == (old frame.columns) / 2
      and identical(ground, trail)
  }

  claim before draw_caption(_, view, ground, _, _) {
    view.center == hiker
      and view.center_column == (old frame.columns) / 2
      and identical(ground, trail)
  }

  // No pace whose own column is on the frame is left out.
  claim every pace: Pace {
    if 0 <= (old frame.columns) / 2 + (pace - hiker) * pace_columns < old frame.columns {
      draw_ground(pace: pace) called and draw_caption(pace: pace) called
    }
  }

  layout = Layout {
    center: hiker,
    center_column: frame.columns / 2,
    ground_row: frame.rows - caption_rows - 1,
    ridge_rows: (frame.rows - caption_rows - sky_rows).clamp(2, max_ridge_rows),
  }

  paces = Int(reach(u16(frame.columns)))
  sightings = sights.between(hiker - paces, hiker + paces, trail)
  for pace in max(hiker - paces, 0)..hiker + paces + 1 {
    invariant every done in max(hiker - paces, 0)..pace {
      draw_ground(pace: done) called and draw_caption(pace: done) called
    }

    is_marked = sightings.any(sighting => sighting.start <= pace < sighting.end())
    draw_ground(edit frame, layout, trail, pace)
    draw_caption(edit frame, layout, trail, pace, if is_marked { marked } else { Style {} })
  }

  for sighting in sightings { draw_label(edit frame, layout, trail, sighting) }

  feet = if trail.height(hiker) is some(height) {
    layout.eighths(height)
  } else {
    4 * layout.ridge_rows
  }

  frame.put(layout.center_column, layout.row_above(feet), "@", bright)
}

// Each pace's own column has its exact height, and those around it slope toward its neighbors.
fn draw_ground(edit frame: Frame, layout: Layout, trail: Trail, pace: Int) {
  claim before Frame.put(_, x, y, text, _) {
    layout.pace_at(x) == pace
      and if trail.height(pace) is some(known) {
        x != layout.column_of(pace)
          or is_block_of(text, (known + 1) * layout.ridge_rows / 2, layout.ground_row - y)
      } else {
        text == "~"
      }
  }

  for offset in -pace_columns / 2..=pace_columns / 2 {
    column = layout.column_of(pace) + offset
    height = trail.height(pace) else {
      draw_fog(edit frame, layout, column)
      continue
    }

    // Next to fog the ground is level, so that it suggests nothing about what's there.
    neighbor = trail.height(pace + if offset > 0 { 1 } else { -1 }) else height
    rise = layout.eighths(neighbor) - layout.eighths(height)
    is_shaded = if offset > 0 { rise < 0 } else { rise > 0 }
    eighths = layout.eighths(height) + rise * offset.abs() / pace_columns
    for level in 0..eighths.ceil_div(8) {
      color = if eighths == layout.eighths(0) { water } else { layout.color_at(level, is_shaded) }
      frame.put(column, layout.ground_row - level, blocks[min(eighths - 8 * level, 8)], Style {
        color,
      })
    }
  }
}

fn draw_fog(edit frame: Frame, layout: Layout, column: Int) {
  for level in 0..layout.ridge_rows {
    if (column + 3 * level).floor_mod(7) < 4 and level % 2 == 0 {
      frame.put(column, layout.ground_row - level, "~", faint)
    }
  }
}

// The label clears the sight's highest peak, and the hiker who stands on it.
fn draw_label(edit frame: Frame, layout: Layout, trail: Trail, sighting: Sighting) {
  var peak: Digit = 0
  for pace in sighting.start..sighting.end() {
    peak = max(peak, trail.height(pace) else panic("a sight is on known ground"))
  }

  label = "{sighting.sight.emblem} {sighting.sight.name}"
  middle = (layout.column_of(sighting.start) + layout.column_of(sighting.end() - 1)) / 2
  frame.put(
    middle - label.char_count() / 2,
    layout.row_above(layout.eighths(peak)) - 1,
    label,
    marked,
  )
}

fn draw_caption(edit frame: Frame, layout: Layout, trail: Trail, pace: Int, style: Style) {
  claim before Frame.put(_, x, y, text, _) {
    layout.pace_at(x) == pace
      and if y == layout.ground_row + 1 {
        text.bytes == caption_for(trail.height(pace), pace == layout.center)
      } else {
        text == "└{pace.with_commas()}"
      }
  }

  claim any Frame.put(_, _, y, _, _) returned _ { y == layout.ground_row + 1 }

  column = layout.column_of(pace)
  digit = if trail.height(pace) is some(height) { fraction.spell([height]) } else { "?" }
  if pace == layout.center {
    frame.put(column - 1, layout.ground_row + 1, "[{digit}]", bright)
  } else {
    frame.put(column, layout.ground_row + 1, digit, style)
  }

  // A number that was cut off at the edge would read as another.
  mark = "└{pace.with_commas()}"
  if pace % ruler_paces == 0 and 0 <= column <= frame.columns - mark.char_count() {
    frame.put(column, layout.ground_row + 2, mark, faint)
  }
}

// What the claims mean

spec fn Layout.pace_at(self, column: Int) -> Int {
  @center + (column - @center_column + pace_columns / 2).floor_div(pace_columns)
}

// Whether a mountain that's this many eighths tall has this text at this level.
spec fn is_block_of(text: Str, eighths: Int, level: Int) -> Bool {
  0 <= 8 * level < eighths and text == blocks[min(eighths - 8 * level, 8)]
}

spec fn caption_for(height: Digit?, is_underfoot: Bool) -> [u8] {
  letter: u8 = if height is some(digit) { fraction.letter_for(digit) } else { '?' }
  if is_underfoot { ['[', letter, ']'] } else { [letter] }
}
