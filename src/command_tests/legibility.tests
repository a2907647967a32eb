// That a saved page's labels can be read, and that its front view shows where each section goes.
import server/scenarios { CommandResult, run_command, write_file }
import ../fixtures { beach, house, whiskers }
import ../main { saved_printout, with_tool }
import ../measuring { six_points }
import ../printout { Picture, Printout }
import ../units { draw_units }

const house_pattern: Str = embed "../../test/house.out"
const whiskers_pattern: Str = embed "../../test/whiskers.out"
const level_diamonds_pattern: Str = embed "../../test/level-diamonds.out"
const upright_diamonds_pattern: Str = embed "../../test/upright-diamonds.out"
const beach_pattern: Str = embed "../../test/beach.out"

fn size_of(picture: Picture) -> Text {
  "{picture.width.to_fixed(2)} by {picture.height.to_fixed(2)}"
}

fn lines_under_front(page: Printout) -> List<Text> {
  page.pictures[1].caption.filter(line => line.starts_with("Section"))
}

test "the whiskers' labels are all 6 points or more" with scenarios {
  with_tool(() => {
    write_file("empty", "")
    expect run_command("--html empty", input: whiskers)
      == CommandResult { stdout: whiskers_pattern }
    section = saved_printout("empty").pictures[2]
    expect section.labels.filter(label => label.size >= six_points).map(label => label.text)
      == ["A1", "A2", "A3", "A4", "A5"]
  })
}

test "the house's front view can be read, so it isn't enlarged" with scenarios {
  with_tool(() => {
    expect run_command("--html page --paper a3", house) == CommandResult { stdout: house_pattern }
    front = saved_printout().pictures[0]
    expect size_of(front) == "3.56 by 3.56" and front.labels.size == 15 and front.caption.size == 1
  })
}

test "a level border's front view is as wide as the paper, with all its labels" with scenarios {
  border = draw_units(10, 1, (_, _) => :diamond)
  with_tool(() => {
    expect run_command("--html page --width 20", border)
      == CommandResult { stdout: level_diamonds_pattern }
    front = saved_printout().pictures[0]
    expect front.labels.count(label => label.size >= six_points) == 50
    expect size_of(front) == "7.25 by 1.23"
  })
}

test "an upright border's front view leaves two inches of the paper's height" with scenarios {
  border = draw_units(1, 10, (_, _) => :diamond)
  with_tool(() => {
    expect run_command("--html page --width 2 --paper legal", border)
      == CommandResult { stdout: upright_diamonds_pattern }
    front = saved_printout().pictures[0]
    expect size_of(front) == "1.60 by 11.00" and front.labels.size == 50
    expect front.caption.last() == "This picture isn't for sewing on."
  })
}

test "the front view leaves out the whiskers' labels, and needs no line for them" with scenarios {
  with_tool(() => {
    expect run_command("--html page --width 4", whiskers)
      == CommandResult { stdout: whiskers_pattern }
    page = saved_printout()
    expect page.pictures[0].width == 7.25 and lines_under_front(page).is_empty()
    expect page.pictures[0].labels.map(label => label.text) == ["A1", "A3", "A5"]
  })
}

test "a line under the front view places a section that has no label" with scenarios {
  with_tool(() => {
    expect run_command("--html page", beach) == CommandResult { stdout: beach_pattern }
    page = saved_printout()
    expect size_of(page.pictures[0]) == "7.25 by 7.25"
    expect page.pictures[0].labels.map(label => label.text) == ["A1", "A2", "B1", "B2", "D1", "D2"]
    expect lines_under_front(page)
      == ["Section C is too small to label here. It lies between 30,60 and 120,61 in your drawing."]
  })
}
