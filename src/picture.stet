// A picture of the scene in square pixels, two to a terminal cell, at any scale.
import vectors { vec2 }
import extra/tui { Frame, Style }
import ./dock { Rect, Vector }

// `color` is one of the terminal's 256, and `glyph` stands in for it on a terminal with fewer. A
// cell has room for only one glyph, and the later row wins.
pub table Ink | color: u8 | glyph: Str {
  concrete    | 237       | " "
  street      | 235       | " "
  glaze_1     | 23        | "."
  glaze_2     | 30        | ","
  glaze_3     | 37        | ":"
  glaze_4     | 44        | ";"
  glaze_5     | 87        | "!"
  glaze_6     | 123       | "="
  glaze_7     | 159       | "&"
  glaze_8     | 195       | "%"
  water       | 18        | "~"
  wave        | 26        | "-"
  door        | 16        | " "
  timber      | 94        | "#"
  stripe      | 178       | "/"
  wheel       | 245       | "+"
  sight       | 246       | "·"
  ghost       | 243       | "░"
  bay_1       | 203       | "1"
  bay_2       | 214       | "2"
  bay_3       | 40        | "3"
  bay_4       | 213       | "4"
  bay_5       | 226       | "5"
  splash      | 159       | "*"
  load        | 250       | "█"
  back        | 27        | "█"
  belly       | 202       | "█"
  bruise      | 127       | "▒"
  eye         | 16        | "o"
  pole        | 180       | "x"
  cap         | 231       | "_"
  face        | 216       | "o"
  porter      | 196       | "@"
}

// Text that's printed over the pixels, in black on the ink's color. An urgent one is in white on
// dark red.
data Label { column: Int, row: Int, text: Text, ink: Ink, is_urgent: Bool }

fn Label.style(self, has_color: Bool) -> Style {
  if not has_color { return Style { reverse: true, bold: @is_urgent } }
  (color, background): (u8, u8) = if @is_urgent { (231, 88) } else { (16, @ink.color) }
  Style { color: :numbered(color), background: :numbered(background), bold: true }
}

// `scale` is the number of pixels in a pace.
pub type Picture { pub readonly scale: F64, pixels: List<List<Ink>>, labels: List<Label> }

// The largest picture of the whole scene that fits in this many cells.
pub fn Picture.new(columns: Size, rows: Size, background: Ink) -> Picture {
  scale = min(F64(columns) / F64(dock.width), F64(rows * 2) / F64(dock.height))
  width = (F64(dock.width) * scale).round().to_int_clamped(0, columns)
  height = (F64(dock.height) * scale / 2.0).round().to_int_clamped(0, rows) * 2
  Picture { scale, pixels: List.filled(height, List.filled(width, background)), labels: [] }
}

fn Picture.pixel(self, coordinate: F64) -> Int { (coordinate * @scale).floor().to_int_clamped() }

// Whatever falls outside the picture is cut off.
fn Picture.set(edit self, x: Int, y: Int, ink: Ink) {
  if 0 <= y < @pixels.size and 0 <= x < @pixels[y].size { @pixels[y][x] = ink }
}

pub fn Picture.dot(edit self, point: Vector, ink: Ink) {
  @set(@pixel(point.x), @pixel(point.y), ink)
}

// Asks `ink_at` about each pixel whose center is in `area`. An answer of none leaves it as it was.
pub fn Picture.shade(edit self, area: Rect, ink_at: fn(Vector) -> Ink?) {
  for y in @pixel(area.top)..=@pixel(area.bottom) {
    for x in @pixel(area.left)..=@pixel(area.right) {
      center = (vec2(F64(x), F64(y)) + 0.5) / @scale
      if area.has(center) and ink_at(center) is some(ink) { @set(x, y, ink) }
    }
  }
}

pub fn Picture.fill(edit self, area: Rect, ink: Ink) { @shade(area, _ => ink) }

pub fn Picture.line(edit self, from: Vector, to: Vector, ink: Ink) {
  count = max(@pixel((to - from).max_abs_component()) + 1, 1)
  for step in 0..=count { @dot(from.mix(to, F64(step) / F64(count)), ink) }
}

pub fn Picture.label(edit self, center: Vector, text: Str, ink: Ink, is_urgent: Bool = false) {
  column = @pixel(center.x) - text.char_count() / 2
  @labels.push(Label { column, row: @pixel(center.y) / 2, text, ink, is_urgent })
}

pub fn Picture.to_frame(self, has_color: Bool) -> Frame {
  var frame = Frame.new((@pixels.first()?.size else 0, @pixels.size / 2))
  for row in 0..frame.rows {
    for column, upper in @pixels[row * 2] {
      lower = @pixels[row * 2 + 1][column]
      if has_color {
        style = Style { color: :numbered(upper.color), background: :numbered(lower.color) }
        frame.put(column, row, if upper == lower { " " } else { "▀" }, style)
      } else {
        frame.put(
          column,
          row,
          if Int(upper) > Int(lower) { upper.glyph } else { lower.glyph },
          Style {},
        )
      }
    }
  }

  for label in @labels {
    frame.put(label.column, label.row, label.text, label.style(has_color))
  }

  frame
}
