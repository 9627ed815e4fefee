import ./device { Width, everywhere }
import ./part { Flow, Part, group, row }

// On a phone that's 400 wide, these are squares of 100 in a line: A and B, and then C and D.
fn squares() -> Screen {
  left = row("Left", [square("A"), square("B")], gap: 0)
  right = row("Right", [square("C"), square("Hidden").only_on([:desktop]), square("D")], gap: 0)
  Screen(group("Page", [row("Line", [left, right], gap: 0), square("Below")]), :home_page)
}

fn square(name: Str) -> Part { Part { name, content: :photo(:lake, everywhere(100)) } }

fn dragged_over(from_x: Int, to_x: Int, height: Int = 100) -> Text? {
  screen = squares()
  box = Rect.between(Point { x: from_x, y: 0 }, Point { x: to_x, y: height })
  screen.elements[try in_box(screen, Layout(screen, 400), box)].name
}

test "a box picks the smallest group that contains what it encloses" {
  expect dragged_over(0, 100) == "A"
  expect dragged_over(400, 200) == "Right"
  expect dragged_over(100, 300) == "Line"
  expect dragged_over(0, 400, height: 212) == "Page"
}

test "what a box only cuts across doesn't count, even by a pixel" {
  expect dragged_over(1, 299) == "B"
  expect dragged_over(0, 400, height: 211) == "Line"
  expect dragged_over(1, 199) is none
  expect dragged_over(0, 400, height: 99) is none
}

test "a click picks the innermost element, or the group if it's in a gap" {
  screen = squares()
  layout = Layout(screen, 400)
  expect at_point(layout, Point { x: 350, y: 50 }) == screen.position_of("Page/Line/Right/D")
  expect at_point(layout, Point { x: 350, y: 105 }) == 0
  expect at_point(layout, Point { x: 401, y: 50 }) is none
}
