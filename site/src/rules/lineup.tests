import ./device { everywhere }
import ./part { Part, row }

// Each frame has two halves. The frames reach from 0 to 400, and from 464 to 1064.
const halves = Screen(row("Page", [half("Left"), half("Right")], gap: 0), :home_page)
const frames: List<Layout> = [Layout(halves, 400), Layout(halves, 600)]

fn half(name: Str) -> Part { Part { name, content: :photo(:lake, everywhere(100)) } }

fn describe(pick: Pick) -> Text { "{halves.elements[pick.position].name} in {pick.frame}" }

fn clicked_at(x: Int) -> Text? { describe(try at_point(frames, Point { x, y: 50 })) }

fn dragged_over(from_x: Int, to_x: Int) -> Text? {
  box = Rect.between(Point { x: from_x, y: 0 }, Point { x: to_x, y: 100 })
  describe(try in_box(halves, frames, box))
}

test "a click picks from the frame that it's in, and nothing between two" {
  expect clicked_at(400) == "Right in 0" and clicked_at(464) == "Left in 1"
  expect clicked_at(401) is none and clicked_at(463) is none
}

test "a box across two frames goes to one where it encloses something, and then by its width" {
  expect dragged_over(200, 763) == "Right in 0"
  expect dragged_over(200, 764) == "Left in 1"
  expect dragged_over(0, 863) == "Page in 0"
  expect dragged_over(0, 864) == "Page in 0"
  expect dragged_over(0, 865) == "Left in 1"
  expect dragged_over(201, 763) is none
}
