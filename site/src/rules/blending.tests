import ../mockups/catalog
import ./pinning

fn see_all_corner(layout: Layout) -> (Int, Int)? {
  box = try pinning.box_of(catalog.screens[0], layout, "Home/Featured/Heading row/See all button")
  (box.x, box.y)
}

test "halfway from a phone to a tablet, the frame and the See all button are halfway too" {
  (phone, tablet) = (Layout(catalog.screens[0], 390), Layout(catalog.screens[0], 768))
  expect see_all_corner(phone) == (275, 888) and see_all_corner(tablet) == (641, 734)
  halfway = blend(phone, tablet, finished / 2)
  expect halfway.width == 579 and see_all_corner(halfway) == (458, 811)
}
