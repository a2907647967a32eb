import ./fixtures { points }

const halves = "block 2 1\nupper: 0,0 2,0 0,1\nlower: 2,0 2,1 0,1\n"

fn message_for(text: [u8]) -> Text {
  _ = parse(text) catch e { return e.message }
  "accepted"
}

test "a drawing may have comments, blank lines, spaces in names and Windows line ends" {
  block = parse("\u{feff}# Plain\r\n\r\nblock 2 1 # size\r\n  rosé silk : 0,0\t2,0 2,1 0,1")
  expect (block.width, block.height) == (2, 1)
  expect block.patches
    == [Patch { name: "rosé silk", outline: Polygon.new(points("0,0 2,0 2,1 0,1")) }]
}

test "a mistake in the size is explained" {
  expect message_for("# nothing\n") == "the drawing is empty"
  expect message_for([0xff]) == "the drawing isn't UTF-8 text"
  expect message_for("block 2 2") == "the drawing has no patches"
  expect message_for("a: 0,0 1,0 0,1")
    == `line 1: expected the block's width and height first, as in "block 4 4"`

  length = each("0", "-1", "1.5", "1000001", "99999999999999999999")
  expect message_for("\nblock 2 {length}")
    == "line 2: \"{length}\" isn't a whole number from 1 to 1000000"
}

test "a mistake in a patch is explained" {
  expect message_for(halves + "block 2 2")
    == `line 4: expected a patch's name and corners, as in "roof: 0,2 2,0 4,2"`
  expect message_for(halves + ": 0,0 1,0 0,1") == "line 4: the patch has no name"
  expect message_for(halves + "a\u{1b}b: 0,0 1,0 0,1")
    == "line 4: the patch's name has a character that can't be printed"
  expect message_for(halves + "upper: 0,0 1,0 0,1")
    == `line 4: there's already a patch named "upper"`
  expect message_for(halves + "a: 0,0 1,0") == `line 4: "a" needs at least three corners`
}

test "a corner is two whole numbers" {
  corner = each("1", "1,", "1,2,3", "-1,0", "0.5,1", "0,1000001")
  expect message_for(halves + "a: {corner}")
    == "line 4: \"{corner}\" isn't a corner such as 3,4, with whole numbers from 0 to 1000000"
}

test "patches that don't fit together are named" {
  expect message_for(halves + "a: 0,0 3,0 0,1") == `"a" has a corner outside the block, at 3,0`
  expect message_for(halves + "a: 0,0 1,0 0,1") == `"upper" and "a" overlap, from 0,0 to 0,1`
  expect message_for("block 1 1\na: 0,0 1,0 0,1") == """
    the patches leave a gap or overlap, since no patch lies against:
      the edge of the block from 0,1 to 1,1
      the edge of the block from 1,0 to 1,1
      the edge of "a" from 0,1 to 1,0
    """
}

test "a damaged drawing is read or refused, and never crashes" (position: u16, new_byte: u8?) {
  var input = copy halves.bytes
  index = Int(position) % input.size
  if new_byte is some(byte) { input[index] = byte } else { input.truncate(index) }
  expect not message_for(input).is_empty()
}
