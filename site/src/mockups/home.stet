import ../rules/device { per_device }
import ../rules/part { Flow, Part, group, row, text }
import ../rules/screen { Screen }
import ./kit { band, button, cabin_card, field, photo }

pub fn design() -> Screen { Screen(kit.page("Home", [hero(), featured()]), :home_page) }

fn hero() -> Part {
  pitch = group(
    "Pitch",
    [
      text("Headline", :display, "Wake up where the road runs out"),
      text("Subheading", :lead, "Hand-built cabins by quiet water, with the stove already lit."),
    ],
    gap: 16,
  )

  picture = photo("Hero photo", :dawn, per_device(190, 260, 340))
  welcome = group(
    "Welcome",
    [pitch, picture],
    flow: kit.side_by_side_on_desktops,
    gap: 28,
    is_centered: true,
  )
  band("Hero", [welcome, search_bar()], gap: 24)
}

fn search_bar() -> Part {
  parts = [
    field("Where", "The Highlands"),
    field("When", "May 14 – 17"),
    field("Guests", "2 adults").only_on([:tablet, :desktop]),
    button("Find a cabin").sized(:fixed(150)),
  ]

  group("Search bar", parts, flow: kit.stacked_on_phones, gap: 14, padding: 18, surface: :card)
}

fn featured() -> Part {
  heading = text("Heading", :heading, "Free this weekend").sized(:share(1))
  cards = [cabin_card(:heron), cabin_card(:ember), cabin_card(:drift).only_on([:tablet, :desktop])]
  parts = [
    row("Heading row", [heading, button("See all", emphasis: :faint)]),
    group("Cabins", cards, flow: per_device(Flow.stack, :grid(2), :grid(3)), gap: 20),
  ]

  band("Featured", parts, padding: 32, surface: :sand)
}
