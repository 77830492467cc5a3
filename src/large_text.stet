// Letters that can be read from under a bar, across the room.
import extra/tui { Frame, Style }

const glyph_rows = 5

table glyph(char: Char) -> [Str; 5] {
  '0' or 'O' => ["###", "# #", "# #", "# #", "###"]
  '1'        => [" # ", "## ", " # ", " # ", "###"]
  '2'        => ["###", "  #", "###", "#  ", "###"]
  '3'        => ["###", "  #", " ##", "  #", "###"]
  '4'        => ["# #", "# #", "###", "  #", "  #"]
  '5' or 'S' => ["###", "#  ", "###", "  #", "###"]
  '6'        => ["###", "#  ", "###", "# #", "###"]
  '7'        => ["###", "  #", "  #", "  #", "  #"]
  '8'        => ["###", "# #", "###", "# #", "###"]
  '9'        => ["###", "# #", "###", "  #", "###"]
  '.'        => [" ", " ", " ", " ", "#"]
  'E'        => ["###", "#  ", "## ", "#  ", "###"]
  'P'        => ["###", "# #", "###", "#  ", "#  "]
  'R'        => ["###", "# #", "## ", "# #", "# #"]
  'T'        => ["###", " # ", " # ", " # ", " # "]
  else       => [" ", " ", " ", " ", " "]
}

table half_blocks(top: Bool, bottom: Bool) -> Str {
  true  | true  => "█"
  true  | false => "▀"
  false | true  => "▄"
  false | false => " "
}

// Draws text in the middle of the frame, as large as fits.
pub fn draw(edit frame: Frame, text: Str, style: Style) {
  dots = List.filled_by(glyph_rows, row => text.char_list().map(char => glyph(char)[row]).join(" "))

  // A dot is `scale` columns wide and `scale` half rows tall, which is about square.
  scale = min(frame.columns / max(dots[0].size, 1), 2 * frame.rows / glyph_rows)
  if scale == 0 { return frame.put(0, 0, text, style) }

  width = dots[0].size * scale
  top = (2 * frame.rows - glyph_rows * scale) / 2
  for row in 0..frame.rows {
    var line = ""
    for column in 0..width {
      line.add(
        half_blocks(
          is_lit(dots, column, 2 * row - top, scale),
          is_lit(dots, column, 2 * row + 1 - top, scale),
        )
      )
    }

    frame.put((frame.columns - width) / 2, row, line, style)
  }
}

fn is_lit(dots: [Text], x: Int, y: Int, scale: Int) -> Bool {
  dots.get(y.floor_div(scale)) is some(row) and row[x / scale] == '#'
}

test "text grows with the frame" {
  var small = Frame.new((9, 3)), large = Frame.new((6, 5))
  draw(edit small, "7.1", Style {})
  expect small.text().lines().map(line => line.trim_end()) == ["▀▀█   ▄█", "  █    █", "  ▀ ▀ ▀▀▀"]
  draw(edit large, "T", Style {})
  expect large.text().lines().map(line => line.trim_end())
    == ["██████", "  ██", "  ██", "  ██", "  ██"]
}
