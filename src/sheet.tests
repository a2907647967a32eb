import ./drawing
import ./search { find_plan }

fn page_for(text: Str, finished_width: Inches) -> Text {
  block = drawing.parse(text)
  page(Pattern.new(block, find_plan(block)), finished_width).into_text()
}

const house: Str = embed "../examples/house.txt"
const flag = "block 4 2\n<red>: 0,0 1,0 0,2\nblue & white: 1,0 4,0 4,2 0,2"

test "a pattern is mirrored, at its true size, with a quarter inch all round" {
  section = page_for(flag, 8).cut_text("<h2>Section A").1 else panic("it has a section")
  expect section.contains(`width="8.5600in" height="4.5600in" viewBox="0 0 856.00 456.00"`)

  red = `<polygon points="828.00,28.00 628.00,28.00 828.00,428.00"`
  expect section.contains(red + ` fill="white"`)
  expect section.contains(red + ` fill="none" stroke="#ccc" stroke-width="50"`)
}

test "the front view is the right way round" {
  expect page_for(flag, 8).contains(`<polygon points="28.00,28.00 103.00,28.00 28.00,178.00"`)
}

test "names are escaped" {
  expect page_for(flag, 6).contains("Sew in this order: A1 &lt;red&gt;, A2 blue &amp; white.")
}

test "only a block of several sections has a joining order" {
  expect page_for(house, 6)
    .contains("<li>Sew C to D.</li>\n<li>Sew B to C-D.</li>\n<li>Sew A to B-D.</li>")
  expect not page_for(flag, 6).contains("Joining order")
}
