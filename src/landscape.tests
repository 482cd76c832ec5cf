import ./made_up
import ./pace { last_pace }
import ./sights { Sight }
import ./survey { Stretch }

type Heights = List<Digit> where it.size <= 16

fn picture(start: Pace, heights: [Digit], hiker: Pace, size: (Int, Int) = (80, 20)) -> List<Text> {
  var trail = Trail(), frame = Frame(size)
  trail.learn(Stretch { start, heights })
  draw(edit frame, trail, hiker)
  frame.text().lines().map(line => line.pad_end(size.0))
}

fn column_text(rows: [Text], column: Int) -> Text {
  rows.map(row => "{row.char_list().get(column) else ' '}").join("")
}

test "each mountain is as tall as its digit says, whatever is beside it" (heights: Heights) {
  rows = picture(1000, heights, hiker: 1008)
  for at, height in heights {
    column = column_text(rows, at * pace_columns)
    expect column.count("█") == height + 1
    expect column.char_list()[18] == fraction.spell([height]).char_list()[0]
  }
}

test "the hiker stands on the ground" {
  expect column_text(picture(11, [2], hiker: 11), 40).trim() == "@███2"
}

test "unknown ground shows no height" {
  text = picture(0, [15], hiker: 500).join("\n")
  expect text.contains("[?]") and text.contains("~") and not text.contains("█")
}

test "the ruler never shows part of a number" {
  expect picture(0, [], hiker: 1_000_003)[19].words().list()
    == ["└999,995", "└1,000,000", "└1,000,005"]
}

test "any size of frame can be drawn, anywhere" (columns: u8, rows: u8, heights: Heights) {
  hiker = each(0, last_pace)
  _ = picture(hiker, heights, hiker, (columns, rows % 64))
}

test "a sight is labeled, with room for the hiker on its peak" {
  rows = picture(1000, [15, 15, 15], hiker: 1001)
  expect rows[0].contains("mesa") and rows[1].trim() == "@"
}

type Crowd = List<Sight> where it.size <= 5

// A block that was drawn over would make its mountain too short.
test "no label or hiker covers a mountain, on a frame of any height" (crowd: Crowd, spare: u8) {
  letters = crowd.map(sight => sight.spelling).join("").first_bytes(16)
  heights = made_up.heights_of(letters)
  ridge_rows = 2 + Int(spare) % 15
  rows = picture(1000, heights, hiker: 1008, (80, ridge_rows + 4))
  for at, height in heights {
    column = column_text(rows, at * pace_columns)
    eighths = List.filled_by(9, size => size * column.count(blocks[size])).sum()
    expect eighths == (height + 1) * ridge_rows / 2
  }
}
