// These tests run the real main on a simulated machine.
import file_details
import server/scenarios {
  CommandResult, read_file, read_file_bytes, run_command, start_command, write_file,
}
import ./fixtures { beach, goose, halves, house, partial_seam, whiskers }
import ./measuring { depth_in, six_points }
import ./printout { Picture, Place, Printout }
import ./units { draw_units }

const goose_pattern: Str = embed "../test/goose.out"
const house_pattern: Str = embed "../test/house.out"
const whiskers_pattern: Str = embed "../test/whiskers.out"
const right_sky_pattern: Str = embed "../test/goose-right-sky.out"
const roof_pattern: Str = embed "../test/house-roof.out"
const two_firsts_pattern: Str = embed "../test/house-two-firsts.out"
const cheek_pattern: Str = embed "../test/whiskers-cheek.out"
const level_diamonds_pattern: Str = embed "../test/level-diamonds.out"
const upright_diamonds_pattern: Str = embed "../test/upright-diamonds.out"
const beach_pattern: Str = embed "../test/beach.out"

fn with_tool(scene: fn()) {
  scenarios.run(main, autostart: false, files: [("goose", goose), ("house", house)], scene)
}

test "a block is read from a file or from standard input" with scenarios {
  with_tool(() => {
    expect run_command("goose") == CommandResult { stdout: goose_pattern }
    expect run_command("", input: goose) == CommandResult { stdout: goose_pattern }
  })
}

test "a block of several sections has a joining order" with scenarios {
  with_tool(() => {
    expect run_command("house") == CommandResult { stdout: house_pattern }
  })
}

test "a block with no order exits with 1, and names the troublesome patches" with scenarios {
  stderr = """
    quilt: this block can't be sewn with straight seams alone
    No straight line divides these patches: "top", "right", "bottom", "left", "center"
      Try splitting "bottom" along the line through 3,0 and 3,2.

    """
  with_tool(() => {
    expect run_command("", input: partial_seam) == CommandResult { exit_code: 1, stderr }
  })
}

test "bad input exits with 2" with scenarios {
  with_tool(() => {
    expect run_command("x")
      == CommandResult { exit_code: 2, stderr: "quilt: \"x\": no such file or folder\n" }
    expect run_command("", input: "block 1 1")
      == CommandResult { exit_code: 2, stderr: "quilt: the drawing has no patches\n" }
    expect run_command("--unknown").exit_code == 2
  })
}

test "a drawing's color codes never reach the terminal" with scenarios {
  start = each("", "block ", "block 1 ", "block 1 1\n", "block 1 1\na: ", "block 1 1\na: 0,")
  end = each("", " 1", ": 0,0")
  with_tool(() => {
    result = run_command("", input: "{start}\u{1b}[8m{end}")
    expect result.exit_code == 2 and not result.stderr.contains("\u{1b}")
  })
}

test "a reader that goes away ends the tool with 141" with scenarios {
  with_tool(() => {
    process = start_command("goose")
    process.close_output()
    expect process.wait_for_exit(1m) == 141
  })
}

test "--html saves a page as well" with scenarios {
  with_tool(() => {
    expect run_command("goose --html page") == CommandResult { stdout: goose_pattern }
    expect read_file("page") is some(page) and page.contains("It finishes 6 inches wide")
    expect run_command("goose --html page --width 7.5").exit_code == 0
    expect read_file("page") is some(wider) and wider.contains("It finishes 7.5 inches wide")
  })
}

test "a page never replaces the drawing, and isn't saved for a block with no order" with scenarios {
  with_tool(() => {
    expect run_command("goose --html ./goose")
      == CommandResult { exit_code: 2, stderr: "quilt: --html would overwrite the drawing\n" }
    expect run_command("--html goose", input: goose).exit_code == 2
    expect read_file("goose") == goose
    expect run_command("--html page", input: partial_seam).exit_code == 1
    expect read_file("page") is none
  })
}

fn refusal_of(path: Str) -> CommandResult {
  stderr = "quilt: --html would overwrite \"{path}\", which isn't a saved pattern\n"
  CommandResult { exit_code: 2, stderr }
}

test "a page never replaces another drawing" with scenarios {
  with_tool(() => {
    expect run_command("--html goose house") == refusal_of("goose")
    expect run_command("goose") == CommandResult { stdout: goose_pattern }
  })
}

// Pages that were saved long ago begin like this, so it doesn't follow the program's own constant.
const old_opening = "<!doctype html>\n<meta charset=\"utf-8\">\n<title>Foundation pattern</title>\n"

fn expect_only_pages_replaced(contents: [u8]) {
  with_tool(() => {
    write_file("mine", contents)
    result = run_command("goose --html mine")
    if contents.is_empty() or contents.starts_with(old_opening) {
      expect result == CommandResult { stdout: goose_pattern }
      expect read_file("mine") is some(page)
        and page.starts_with(old_opening)
        and page.contains("A1 goose")
    } else {
      expect result == refusal_of("mine")
      expect read_file_bytes("mine") == contents
    }
  })
}

test "a page replaces just an empty file or a page" (kept: u8, rest: List<u8>) with scenarios {
  expect_only_pages_replaced(concat([old_opening.first_bytes(kept), rest]))
}

test "a file that's nearly a page, or has the drawing's size, isn't replaced" with scenarios {
  expect_only_pages_replaced(
    each(
      "",
      old_opening,
      old_opening.trim_end(),
      "\n{old_opening}",
      old_opening.replace("\n", "\r\n"),
      old_opening.replace("</title>", "</title><p>My notes</p>"),
      "<!doctype html>\n<meta charset=\"utf-8\">\n<title>My quilts</title>\n<p>Photographs of my quilts.</p>\n",
      "x".repeat(goose.size),
    )
  )
}

test "a file that can't be read isn't replaced" with scenarios {
  contents = each("", goose, old_opening)
  with_tool(() => {
    write_file("mine", contents)
    file_details.chmod("mine", 0o200)
    expect run_command("goose --html mine") == refusal_of("mine")
    file_details.chmod("mine", 0o600)
    expect read_file("mine") == contents
  })
}

test "the refusal escapes color codes in the file's name" with scenarios {
  with_tool(() => {
    write_file("\u{1b}mine", "Buy more blue.")
    expect run_command("goose --html \u{1b}mine") == refusal_of(`\x1bmine`)
  })
}

test "a link doesn't get round the refusal" with scenarios {
  with_tool(() => {
    file_details.make_symlink("house", "link")
    expect run_command("goose --html link") == refusal_of("link")
    expect read_file("house") == house
  })
}

test "a bad drawing, or one with no order, is reported before the refusal" with scenarios {
  input = each("block 1 1", partial_seam)
  with_tool(() => {
    write_file("notes.txt", "Buy more blue.\n")
    expect run_command("--html notes.txt", input) == run_command("", input)
    expect read_file("notes.txt") == "Buy more blue.\n"
  })
}

test "a bad width exits with 2, and a page that can't be saved with 3" with scenarios {
  with_tool(() => {
    expect run_command("goose --html page --width 0").exit_code == 2
    expect run_command("goose --width 6").exit_code == 2
    expect run_command("goose --html missing/page").exit_code == 3
  })
}

test "--width 1 is one inch" with scenarios {
  with_tool(() => {
    expect run_command("--html page --width 1", input: goose)
      == CommandResult { stdout: goose_pattern }
    expect read_file("page") is some(page) and page.contains("It finishes 1 inch wide")
  })
}

test "the whiskers' labels are all 6 points or more" with scenarios {
  with_tool(() => {
    write_file("empty", "")
    expect run_command("--html empty", input: whiskers)
      == CommandResult { stdout: whiskers_pattern }
    section = Printout.new(read_file("empty") else panic("it was saved")).pictures[2]
    expect section.labels.filter(label => label.size >= six_points).map(label => label.text)
      == ["A1", "A2", "A3", "A4", "A5"]
  })
}

test "the page says which paper to load, and asks the printer for it" with scenarios {
  (option, title, size) = each(
    ("", "Letter", "letter"),
    ("--paper letter", "Letter", "letter"),
    ("--paper a4", "A4", "A4"),
    ("--paper legal", "Legal", "legal"),
    ("--paper tabloid", "Tabloid", "11in 17in"),
    ("--paper a3", "A3", "A3"),
  )
  with_tool(() => {
    expect run_command("goose --html page {option}") == CommandResult { stdout: goose_pattern }
    expect read_file("page") is some(page)
      and page.contains("Load {title} paper.")
      and page.contains("@page \{ size: {size} }")
  })
}

test "an unknown paper, or --paper without --html, exits with 2" with scenarios {
  with_tool(() => {
    unknown = run_command("goose --html page --paper {each("a5", "Letter", "leg")}")
    expect unknown.exit_code == 2 and unknown.stdout == "" and unknown.stderr.contains("tabloid")
    expect read_file("page") is none

    alone = run_command("goose --paper {each("a3", "letter")}")
    expect alone.exit_code == 2 and alone.stdout == ""
    expect alone.stderr.contains("--paper needs --html")
  })
}

// The list follows just what's printed with no page.
fn expect_list(input: Str, options: Str, lines: [Str]) {
  list = if lines.is_empty() { "" } else { "\nSheets to print\n{lines.join("\n")}\n" }
  with_tool(() => {
    expect run_command("--html page {options}", input)
      == CommandResult { stdout: run_command("", input).stdout + list }
  })
}

test "a section that only fits when it's turned is listed" with scenarios {
  expect_list(goose, "--width 9.44", ["A: 1 sheet, turned"])
}

test "there's no list if every section fits upright" with scenarios {
  expect_list(goose, "--width 9.44 --paper tabloid", [])
}

test "a section that fits neither way round is divided, with no warning" with scenarios {
  expect_list(goose, "--width 13.44", ["A: 2 sheets, 2 across by 1 down"])
}

test "the house at 12 inches takes six sheets of Letter" with scenarios {
  expect_list(house, "--width 12", [
    "A: 2 sheets, 2 across by 1 down",
    "B: 2 sheets, 2 across by 1 down",
    "C: 1 sheet, turned",
    "D: 1 sheet",
  ])
}

test "the house at 12 inches takes four sheets of Legal" with scenarios {
  expect_list(house, "--width 12 --paper legal", [
    "A: 1 sheet, turned", "B: 1 sheet, turned", "C: 1 sheet, turned", "D: 1 sheet",
  ])
}

test "a divided section is turned only if that saves a sheet" with scenarios {
  expect_list(house, "--width 17.5 --paper a4", [
    "A: 2 sheets, 1 across by 2 down, turned",
    "B: 2 sheets, 1 across by 2 down, turned",
    "C: 2 sheets, 2 across by 1 down",
    "D: 2 sheets, 2 across by 1 down",
  ])
}

fn too_many_sheets(letter: Str) -> CommandResult {
  stderr = "quilt: section {letter} would spread over more than 100 sheets\n"
  CommandResult { exit_code: 2, stderr }
}

test "too many sheets exits with 2, names the first such section and saves nothing" with scenarios {
  (width, letter) = each(("200", "A"), ("150", "B"), ("9000000000000000", "A"))
  with_tool(() => {
    expect run_command("house --html page --width {width}") == too_many_sheets(letter)
    expect read_file("page") is none
  })
}

test "too many sheets comes after a bad drawing or no order, and before a refusal" with scenarios {
  input = each("block 1 1", partial_seam)
  with_tool(() => {
    expect run_command("--html page --width 200", input) == run_command("", input)
    expect run_command("house --html {each("goose", "house")} --width 200") == too_many_sheets("A")
    expect read_file("goose") == goose and read_file("house") == house
  })
}

test "a page that isn't saved gets no list" with scenarios {
  with_tool(() => {
    expect run_command("house --html goose --width 12") == refusal_of("goose")
    expect run_command("house --html missing/page --width 12")
      == run_command("goose --html missing/page")
  })
}

test "a blank sheet is left out of the count, but not of the grid" with scenarios {
  expect_list(halves, "--width 16", [
    "A: 5 sheets, 3 across by 2 down",
    "B: 5 sheets, 3 across by 2 down, turned",
  ])
}

test "--first makes a patch number 1, and changes nothing if it's that already" with scenarios {
  with_tool(() => {
    expect run_command("--first 'right sky'", goose) == CommandResult { stdout: right_sky_pattern }
    expect run_command("house --first roof") == CommandResult { stdout: roof_pattern }
    expect run_command("--first goose", goose) == CommandResult { stdout: goose_pattern }
  })
}

test "--first can be given for several sections, and twice for one patch" with scenarios {
  with_tool(() => {
    expect run_command("--first 'below window' --first 'corner sky' --first 'below window'", house)
      == CommandResult { stdout: two_firsts_pattern }
  })
}

test "--first takes any name that a patch can have" with scenarios {
  name = each("-sky", "--html", "--", "Goose", "A2", "sky,  right", "a=b", "ciel étoilé")
  with_tool(() => {
    result = run_command("--first '{name}'", goose.replace("right sky", name))
    expect result.exit_code == 0 and result.stdout.contains("\nA1  {name}  ")
  })
}

// Returns the corners of the patch that has this label inside it.
fn patch_labeled(picture: Picture, text: Str) -> List<Place>? {
  at = (try picture.labels.first_where(label => label.text == text)).place
  picture.shapes.first_where(shape => depth_in(shape.corners, at) >= 0.0)?.corners
}

test "the page gives the new order, and both its pictures use the new numbers" with scenarios {
  with_tool(() => {
    expect run_command("--html usual --width 9", whiskers).exit_code == 0
    expect run_command("--first cheek --html page --width 9", whiskers)
      == CommandResult { stdout: cheek_pattern }

    page = read_file("page") else panic("it was saved")
    expect page.contains("A1 cheek, A2 top whisker, A3 brow, A4 low whisker, A5 chin")

    // The cheek is usually A3.
    usual = Printout.new(read_file("usual") else panic("it was saved"))
    for index in [0, 2] {
      cheek = patch_labeled(usual.pictures[index], "A3") else panic("its label fits inside it")
      expect cheek.size == 3 and patch_labeled(Printout.new(page).pictures[index], "A1") == cheek
    }
  })
}

test "on the page, --first changes no other section and no join" with scenarios {
  width = each(1, 6, 17)
  with_tool(() => {
    expect run_command("house --html usual --width {width}").exit_code == 0
    expect run_command("house --html page --width {width} --first roof").exit_code == 0
    usual = (read_file("usual") else panic("it was saved")).split_text("<section").list()
    parts = (read_file("page") else panic("it was saved")).split_text("<section").list()
    expect parts[1] == usual[1] and parts[3..] == usual[3..]
    expect parts[2].contains("B1 roof, B2 gable, B3 left sky, B4 right sky")
  })
}

fn bad_first(name: Str, why: Str) -> CommandResult {
  CommandResult { exit_code: 2, stderr: "quilt: --first \"{name}\": {why}\n" }
}

const no_such_patch = "the drawing has no patch with that name"

test "--first with a name that isn't in the drawing exits with 2" with scenarios {
  name = each("Goose", "sky", " goose", "A1", "")
  with_tool(() => {
    expect run_command("--first '{name}' --html page", goose) == bad_first(name, no_such_patch)
    expect read_file("page") is none
  })
}

test "--first with a second patch for one section exits with 2" with scenarios {
  with_tool(() => {
    expect run_command("--first 'left sky' --first 'right sky' {each("", "--html page")}", goose)
      == bad_first("right sky", `"left sky" is already named as the first patch of section A`)
    expect read_file("page") is none
  })
}

test "--first with a patch that its section can't begin with exits with 2" with scenarios {
  why = "section C can't be sewn with straight seams if it begins with that patch"
  with_tool(() => {
    write_file("page", old_opening)
    expect run_command("house --first roof --first 'left wall' --first moon --html page")
      == bad_first("left wall", why)
    expect read_file("page") == old_opening
  })
}

test "a refused --first may work if the patches are listed in another order" with scenarios {
  patches = [
    "p0: 0,0 1,0 1,1 0,1",
    "p1: 0,1 1,1 1,3 0,3",
    "p2: 2,1 3,1 3,3 2,3",
    "p3: 1,1 2,1 2,3 1,3",
    "p4: 1,0 3,0 3,1 1,1",
  ]

  with_tool(() => {
    expect run_command("--first p4", "block 3 3\n{patches.join("\n")}")
      == bad_first("p4", "section B can't be sewn with straight seams if it begins with that patch")
    expect run_command("--first p4", "block 3 3\n{patches.reversed().join("\n")}").stdout
      .contains("A1  p4")
  })
}

test "color codes after --first never reach the terminal" with scenarios {
  with_tool(() => {
    expect run_command("goose --first '\u{1b}[8m'") == bad_first(`\x1b[8m`, no_such_patch)
  })
}

test "a bad --first comes after a bad drawing or no order" with scenarios {
  input = each("block 1 1", partial_seam)
  with_tool(() => {
    expect run_command("--first moon", input) == run_command("", input)
  })
}

test "a bad --first comes before too many sheets or a refusal to overwrite" with scenarios {
  with_tool(() => {
    expect run_command("--first Goose --html {each("page --width 200", "goose", "house")}", goose)
      == bad_first("Goose", no_such_patch)
    expect read_file("page") is none and read_file("goose") == goose and read_file("house") == house
  })
}

// Returns the page that's saved along with this output, and with no warning.
fn saved_page(input: Str, options: Str, stdout: Str) -> Printout {
  expect run_command("--html page {options}", input) == CommandResult { stdout }
  Printout.new(read_file("page") else panic("it was saved"))
}

fn size_of(picture: Picture) -> Text {
  "{picture.width.to_fixed(2)} by {picture.height.to_fixed(2)}"
}

test "a level border's front view is as wide as the paper, with all its labels" with scenarios {
  border = draw_units(10, 1, (_, _) => :diamond)
  with_tool(() => {
    front = saved_page(border, "--width 20", level_diamonds_pattern).pictures[0]
    expect front.labels.count(label => label.size >= six_points) == 50
    expect size_of(front) == "7.25 by 1.23"
  })
}

test "an upright border's front view leaves two inches of the paper's height" with scenarios {
  border = draw_units(1, 10, (_, _) => :diamond)
  with_tool(() => {
    front = saved_page(border, "--width 2 --paper legal", upright_diamonds_pattern).pictures[0]
    expect size_of(front) == "1.60 by 11.00" and front.labels.size == 50
    expect front.caption.last() == "This picture isn't for sewing on."
  })
}

fn lines_under_front(page: Printout) -> List<Text> {
  page.pictures[1].caption.filter(line => line.starts_with("Section"))
}

test "the front view leaves out the whiskers' labels, and needs no line for them" with scenarios {
  with_tool(() => {
    page = saved_page(whiskers, "--width 4", whiskers_pattern)
    expect page.pictures[0].width == 7.25 and lines_under_front(page).is_empty()
    expect page.pictures[0].labels.map(label => label.text) == ["A1", "A3", "A5"]
  })
}

test "a line under the front view places a section that has no label" with scenarios {
  with_tool(() => {
    page = saved_page(beach, "", beach_pattern)
    expect size_of(page.pictures[0]) == "7.25 by 7.25"
    expect page.pictures[0].labels.map(label => label.text) == ["A1", "A2", "B1", "B2", "D1", "D2"]
    expect lines_under_front(page)
      == ["Section C is too small to label here. It lies between 30,60 and 120,61 in your drawing."]
  })
}

test "the house's front view can be read, so it isn't enlarged" with scenarios {
  with_tool(() => {
    front = saved_page(house, "--paper a3", house_pattern).pictures[0]
    expect size_of(front) == "3.56 by 3.56" and front.labels.size == 15 and front.caption.size == 1
  })
}

const warning = "quilt: the search stopped early, so fewer sections may be possible\n"

fn long_border() -> Text {
  draw_units(2, 38, (_, row) => if row % 2 == 0 { :four_patch } else { :diamond })
}

fn checkerboard() -> Text {
  draw_units(6, 12, (column, row) => if (column + row) % 2 == 0 { :plain } else { :hourglass })
}

test "a long border gets the 76 sections that its rows add up to" with scenarios {
  set_time_limit(120s)
  with_tool(() => {
    expect run_command("", long_border()).stdout.lines()[0]
      == "Block 4 by 76: 342 patches in 76 sections."

    // These two are in one row.
    result = run_command("--first p18 --first p23", long_border())
    expect result == bad_first("p23", `"p18" is already named as the first patch of section E`)
  })
}

test "a checkerboard gets the fewest sections, or a warning" with scenarios {
  set_time_limit(120s)
  with_tool(() => {
    result = run_command("", checkerboard())
    expect result.exit_code == 0
    expect result.stdout.contains("180 patches in 36 sections") or result.stderr == warning
  })
}

test "the warning comes once with a pattern, and never without one" with scenarios {
  set_time_limit(120s)
  with_tool(() => {
    saved = run_command("--html page --first p0", checkerboard())
    expect saved.exit_code == 0 and saved.stderr == warning
    expect run_command("--html goose", checkerboard()) == refusal_of("goose")
  })
}
