// What `--first` changes, and when it's refused.
import server/scenarios { CommandResult, read_file, run_command, write_file }
import ../fixtures { goose, house, partial_seam, whiskers }
import ../main { bad_first, goose_pattern, old_opening, saved_page, saved_printout, with_tool }
import ../measuring { depth_in }
import ../printout { Picture, Place }

const right_sky_pattern: Str = embed "../../test/goose-right-sky.out"
const dashed_sky_pattern: Str = embed "../../test/goose-dashed-sky.out"
const roof_pattern: Str = embed "../../test/house-roof.out"
const two_firsts_pattern: Str = embed "../../test/house-two-firsts.out"
const cheek_pattern: Str = embed "../../test/whiskers-cheek.out"

const no_such_patch = "the drawing has no patch with that name"

// Returns the corners of the patch that has this label inside it.
fn patch_labeled(picture: Picture, text: Str) -> List<Place>? {
  at = (try picture.labels.first_where(label => label.text == text)).place
  picture.shapes.first_where(shape => depth_in(shape.corners, at) >= 0.0)?.corners
}

test "--first makes a patch number 1, and changes nothing if it's that already" with scenarios {
  with_tool(() => {
    expect run_command("--first 'right sky'", goose) == CommandResult { stdout: right_sky_pattern }
    expect run_command("house --first roof") == CommandResult { stdout: roof_pattern }
    expect run_command("--first goose", goose) == CommandResult { stdout: goose_pattern }
  })
}

test "--first can be given for several sections, and twice for one patch" with scenarios {
  with_tool(() => {
    expect run_command("--first 'below window' --first 'corner sky' --first 'below window'", house)
      == CommandResult { stdout: two_firsts_pattern }
  })
}

test "--first takes any name that a patch can have" with scenarios {
  name = each("-sky", "--html", "--", "Goose", "A2", "sky,  right", "a=b", "ciel étoilé")
  with_tool(() => {
    result = run_command("--first '{name}'", goose.replace("right sky", name))
    expect result.exit_code == 0 and result.stdout.contains("\nA1  {name}  ")
  })
}

test "a name that begins with a dash can come before the drawing's file" with scenarios {
  with_tool(() => {
    write_file("dashed", goose.replace("right sky", "-sky"))
    expect run_command("--first -sky dashed") == CommandResult { stdout: dashed_sky_pattern }
  })
}

test "the page gives the new order, and both its pictures use the new numbers" with scenarios {
  with_tool(() => {
    expect run_command("--html usual --width 9", whiskers).exit_code == 0
    expect run_command("--first cheek --html page --width 9", whiskers)
      == CommandResult { stdout: cheek_pattern }

    expect saved_page().contains("A1 cheek, A2 top whisker, A3 brow, A4 low whisker, A5 chin")

    // The cheek is usually A3.
    usual = saved_printout("usual")
    for index in [0, 2] {
      cheek = patch_labeled(usual.pictures[index], "A3") else panic("its label fits inside it")
      expect cheek.size == 3 and patch_labeled(saved_printout().pictures[index], "A1") == cheek
    }
  })
}

test "on the page, --first changes no other section and no join" with scenarios {
  width = each(1, 6, 17)
  with_tool(() => {
    expect run_command("house --html usual --width {width}").exit_code == 0
    expect run_command("house --html page --width {width} --first roof").exit_code == 0
    usual = saved_page("usual").split_text("<section").list()
    parts = saved_page().split_text("<section").list()
    expect parts[1] == usual[1] and parts[3..] == usual[3..]
    expect parts[2].contains("B1 roof, B2 gable, B3 left sky, B4 right sky")
  })
}

test "--first with a name that isn't in the drawing exits with 2" with scenarios {
  name = each("Goose", "sky", " goose", "A1", "")
  with_tool(() => {
    expect run_command("--first '{name}' --html page", goose) == bad_first(name, no_such_patch)
    expect read_file("page") is none
  })
}

test "--first with a second patch for one section exits with 2" with scenarios {
  with_tool(() => {
    expect run_command("--first 'left sky' --first 'right sky' {each("", "--html page")}", goose)
      == bad_first("right sky", `"left sky" is already named as the first patch of section A`)
    expect read_file("page") is none
  })
}

test "--first with a patch that its section can't begin with exits with 2" with scenarios {
  why = "section C can't be sewn with straight seams if it begins with that patch"
  with_tool(() => {
    write_file("page", old_opening)
    expect run_command("house --first roof --first 'left wall' --first moon --html page")
      == bad_first("left wall", why)
    expect read_file("page") == old_opening
  })
}

test "a refused --first may work if the patches are listed in another order" with scenarios {
  patches = [
    "p0: 0,0 1,0 1,1 0,1",
    "p1: 0,1 1,1 1,3 0,3",
    "p2: 2,1 3,1 3,3 2,3",
    "p3: 1,1 2,1 2,3 1,3",
    "p4: 1,0 3,0 3,1 1,1",
  ]

  with_tool(() => {
    expect run_command("--first p4", "block 3 3\n{patches.join("\n")}")
      == bad_first("p4", "section B can't be sewn with straight seams if it begins with that patch")
    expect run_command("--first p4", "block 3 3\n{patches.reversed().join("\n")}").stdout
      .contains("A1  p4")
  })
}

test "color codes after --first never reach the terminal" with scenarios {
  with_tool(() => {
    expect run_command("goose --first '\u{1b}[8m'") == bad_first(`\x1b[8m`, no_such_patch)
  })
}

test "a bad --first comes after a bad drawing or no order" with scenarios {
  input = each("block 1 1", partial_seam)
  with_tool(() => {
    expect run_command("--first moon", input) == run_command("", input)
  })
}

test "a bad --first comes before too many sheets or a refusal to overwrite" with scenarios {
  with_tool(() => {
    expect run_command("--first Goose --html {each("page --width 200", "goose", "house")}", goose)
      == bad_first("Goose", no_such_patch)
    expect read_file("page") is none and read_file("goose") == goose and read_file("house") == house
  })
}
