import ./part { group, text }

fn shop() -> Screen {
  card = group("Card", [text("Name", :body, "Fir"), text("Buy", :body, "Buy").instance_of(:button)])
  root =
    group("Shop", [card.instance_of(:cabin_card).only_on([:desktop]), text("Note", :body, "Hi")])
  Screen(root, :home_page)
}

test "a screen knows what's inside what" {
  screen = shop()
  expect screen.position_of("Shop/Card/Buy") == 3 and screen.position_of("Shop/Buy") is none
  expect screen.children(0) == [1, 4] and screen.children(2).is_empty()
  expect screen.path_to(3).map(element => element.name) == ["Shop", "Card", "Buy"]
  expect screen.contains(1, 3) and not screen.contains(1, 4)
}

test "an element belongs to the nearest component around it" {
  components = shop().elements.map(element => element.component)
  expect components == [:home_page, :cabin_card, :cabin_card, :button, :home_page]
}

test "hiding a group hides what's in it" {
  expect shop().elements.map(element => element.is_shown.phone) == [true, false, false, false, true]
}

test "an element is found on the first screen that has it" {
  other = Screen(group("Other", [text("Note", :body, "Hi")]), :search_page)
  expect locate([other, shop(), shop()], "Shop/Note") == Location { screen_number: 1, position: 4 }
  expect locate([other, shop()], "Shop/Buy") is none
}
