import ./device { Width, everywhere }
import ./part { Part, group }
import ./remark { Wording }

fn board(width: Width, elements: [Str]) -> Pinboard {
  photo = Part { name: "Photo", content: :photo(:lake, everywhere(100)) }
  banner = Part { ..photo, name: "Banner" }
  screen = Screen(group("Page", [banner.only_on([:tablet]), photo], gap: 0), :home_page)
  remarks = elements.map(element => {
    Remark(element, "Ada", Wording {
      element,
      text: "Hm",
      severity: :minor,
      shows: everywhere(true),
    })
  })

  arrange(screen, Layout(screen, width), remarks, 30)
}

test "a pin moves with its element, and is set aside when that's hidden" {
  elements: List<Str> = ["Page/Banner", "Page/Photo"]
  (tablet, phone) = (board(1000, elements), board(400, elements))
  expect tablet.pins.map(pin => pin.spot) == [Point { x: 880, y: 15 }, Point { x: 880, y: 115 }]
  expect tablet.hidden.is_empty()
  expect phone.pins.map(pin => pin.spot) == [Point { x: 352, y: 15 }]
  expect phone.hidden.map(remark => remark.element) == ["Page/Banner"]
}

test "pins on one element keep clear of each other" {
  pins = board(400, List<Str>.filled(12, "Page/Photo")).pins
  for i, pin in pins {
    expect pins[..i].all(other => distance(other.spot, pin.spot) >= 30)
  }
}
