// Draws the offsets from -2 to 2, with a space after each row but the last.
fn drawing_of(brush: Brush) -> Text {
  var mask = Mask.new(5, 5)
  for bar in brush.bars {
    mask.fill(Rect {
      left: bar.left + 2,
      top: bar.top + 2,
      width: bar.width,
      height: brush.bar_height,
    })
  }

  mask.text().replace("\n", " ")
}

test drawing_of {
  Brush.square(0)       => "..... ..... ..#.. ..... ....."
  Brush.disk(0)         => "..... ..... ..#.. ..... ....."
  Brush.square(1)       => "..... .###. .###. .###. ....."
  Brush.disk(1)         => "..... ..#.. .###. ..#.. ....."
  Brush.diamond(2)      => "..#.. .###. ##### .###. ..#.."
  Brush.rectangle(4, 2) => "..... ####. ####. ..... ....."
}

test "a drawn brush keeps its shape, and can be turned around" {
  brush = Brush.from_mask(Mask.from_text("#.##\n.#..\n...."))
  expect drawing_of(brush) == "..... #.##. .#... ..... ....."
  expect drawing_of(brush.reflected()) == "..... ..... ...#. .##.# ....."
  expect brush.extent() == Rect { left: -2, top: -1, width: 4, height: 2 }
  expect brush.bars.map(bar => Int(bar.width)) == [2, 1, 1]
}

test "an even rectangle is turned around its center" {
  expect drawing_of(Brush.rectangle(4, 2).reflected()) == "..... ..... .#### .#### ....."
}

test "a bar can fill its row to the end of a word" {
  expect Brush.from_mask(Mask.new(128, 1).inverted()).bars == Brush.rectangle(128, 1).bars
}

test "a brush can't be empty" { expect Brush.from_mask(Mask.new(3, 3)) fails EmptyBrush {} }

test "a convex, symmetric brush is described by its columns" {
  expect Brush.disk(0).column_counts(9) == [1]
  expect Brush.disk(3).column_counts(9) == [1, 0, 2, 1]
  expect Brush.rectangle(5, 3).column_counts(9) == [0, 3]
  expect Brush.from_mask(Mask.from_text(".#.\n###\n.#.")).column_counts(1) == [1, 1]
}

test "no other brush is" {
  drawing =
    each("#.#", "##", "##.", "#\n.\n#", "###\n.#.\n###", ".#.\n###\n###", "#\n#\n.", "#\n.\n.")
  expect Brush.from_mask(Mask.from_text(drawing)).column_counts(9) is none
  expect Brush.rectangle(3, 2).column_counts(9) is none
  expect Brush.rectangle(21, 1).column_counts(9) is none
  expect Brush.rectangle(1, 21).column_counts(9) is none
}
