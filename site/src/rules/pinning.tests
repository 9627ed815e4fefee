import ./device { Width, everywhere }
import ./geometry { Point }
import ./part { Part, group }
import ./remark { Wording }

const full_size = Scale { mockup: 1, window: 1 }

fn board(width: Width, elements: [Str]) -> Pinboard {
  photo = Part { name: "Photo", content: :photo(:lake, everywhere(100)) }
  banner = Part { ..photo, name: "Banner" }
  screen = Screen(group("Page", [banner.only_on([:tablet]), photo], gap: 0), :home_page)
  remarks = elements.map(element => {
    Remark(element, "Ada", Wording {
      element,
      text: "Hm",
      severity: :minor,
      shows: everywhere(true),
    })
  })

  arrange(screen, Layout(screen, width), remarks, full_size)
}

test "a pin moves with its element, and is set aside when that's hidden" {
  elements: List<Str> = ["Page/Banner", "Page/Photo"]
  (tablet, phone) = (board(1000, elements), board(400, elements))
  expect tablet.pins.map(pin => pin.spot) == [Point { x: 880, y: 15 }, Point { x: 880, y: 115 }]
  expect tablet.hidden.is_empty()
  expect phone.pins.map(pin => pin.spot) == [Point { x: 352, y: 15 }]
  expect phone.hidden.map(remark => remark.element) == ["Page/Banner"]
}

test "pins on one element keep clear of each other" {
  pins = board(400, List<Str>.filled(12, "Page/Photo")).pins
  expect pins.size == 12
  for i, pin in pins {
    for other in pins[..i] {
      expect max((other.spot.x - pin.spot.x).abs(), (other.spot.y - pin.spot.y).abs()) >= 30
    }
  }
}
