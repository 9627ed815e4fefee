import ./device { everywhere }
import ./remark { Wording }

// Each pin's count of remarks and its spot, in a square element that's drawn at full size.
fn placed(count: Int, side: Int, taken: [Rect]) -> List<Text> {
  wording = Wording { element: "Page", text: "Hm", severity: :minor, shows: everywhere(true) }
  remarks = List.filled_by(count, i => Remark("test-{i}", "Ada", wording))
  box = Rect { x: 0, y: 0, width: side, height: side }
  pins = place(remarks, box, taken, Scale { mockup: 1, window: 1 })
  pins.map(pin => "{pin.remarks.size} at {pin.spot.x},{pin.spot.y}")
}

test "a large element has places for 15 pins, and one more makes a marker" {
  expect placed(15, 1000, []).size == 15
  expect placed(16, 1000, []) == ["16 at 880,150"]
}

test "two remarks share a marker only when their pins are a pixel short of room" {
  expect placed(2, 30, []) == ["1 at 26,4", "1 at 0,4"]
  expect placed(2, 29, []) == ["2 at 25,4"]
}

test "a pin or a marker finds the one place that other pins have left clear" {
  top = Rect { x: 0, y: 0, width: 1000, height: 200 }
  bottom = Rect { x: 0, y: 800, width: 1000, height: 200 }
  left = Rect { x: 0, y: 0, width: 200, height: 1000 }
  right = Rect { x: 400, y: 0, width: 600, height: 1000 }
  count = each(1, 2)
  expect placed(count, 1000, [top, bottom, left, right]) == ["{count} at 260,500"]
}

test "with no place clear, a pin takes the first that overlaps least" {
  expect placed(1, 1000, [Rect { x: 0, y: 0, width: 1000, height: 900 }]) == ["1 at 880,920"]
}
