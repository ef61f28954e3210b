fn top_row(picture: Picture) -> Text { picture.to_frame(false).text().lines()[0].trim_end() }

test "a picture keeps its shape in any space" {
  (space, used) =
    each(((80, 21), (80, 21)), ((200, 21), (80, 21)), ((160, 90), (160, 42)), ((0, 0), (0, 0)))
  frame = Picture.new(space.0, space.1, :concrete).to_frame(true)
  expect frame.columns == used.0 and frame.rows == used.1
}

test "shapes grow with the picture" {
  var small = Picture.new(80, 21, :concrete), large = Picture.new(160, 42, :concrete)
  small.fill(Rect(1.0, 0.0, 4.0, 1.0), :timber)
  large.fill(Rect(1.0, 0.0, 4.0, 1.0), :timber)
  expect top_row(small) == " ###" and top_row(large) == "  ######"
}

test "a line has no gaps, and is cut off at the edge" {
  var picture = Picture.new(80, 21, :concrete)
  picture.line(vec2(-9.5, 0.5), vec2(5.5, 0.5), :pole)
  expect top_row(picture) == "xxxxxx"
}

test "a label is centered over the pixels" {
  var picture = Picture.new(80, 21, :concrete)
  picture.label(vec2(3.5, 0.5), "abc", :timber)
  picture.fill(Rect(0.0, 0.0, 7.0, 2.0), :timber)
  expect top_row(picture) == "##abc##"
}

test "in color, a cell shows two pixels" {
  var picture = Picture.new(80, 21, :concrete)
  picture.dot(vec2(0.5, 0.5), :porter)
  cell = picture.to_frame(true).runs()[0][0]
  expect cell.text == "▀"
  expect cell.style == Style { color: :numbered(196), background: :numbered(237) }
}
