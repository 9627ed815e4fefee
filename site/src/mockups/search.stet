import ../rules/device { everywhere, per_device }
import ../rules/part { Flow, Part, group, row, text }
import ../rules/screen { Screen }
import ./kit { Cabin, band, button, cabin_card, icon }

pub fn design() -> Screen {
  Screen(kit.page("Search", [query(), results()]), :search_page)
}

fn query() -> Part {
  heading = text("Heading", :title, "24 cabins for May 14 – 17").sized(:share(1))
  heading_row = row("Heading row", [heading, icon("Filters icon", :filters).only_on([:phone])])
  band("Query", [heading_row, filters()], gap: 16)
}

fn filters() -> Part {
  chips = [
    chip("By water", is_chosen: true),
    chip("Wood stove"),
    chip("Dogs welcome"),
    chip("Sauna"),
    chip("Off grid").only_on([:tablet, :desktop]),
    chip("Step-free").only_on([:tablet, :desktop]),
  ]

  group("Filters", chips, flow: everywhere(Flow.wrap), gap: 10)
}

fn chip(label: Str, is_chosen: Bool = false) -> Part {
  content = Part { name: "{label} chip", content: :chip(label, is_chosen) }
  content.sized(:natural).instance_of(:filter_chip)
}

fn results() -> Part {
  columns = per_device(Flow.stack, :grid(2), :grid(2))
  cabins = group("Cabins", Cabin.all.map(cabin_card), flow: columns, gap: 20)
  list = group("List", [cabins, button("Show more", emphasis: :faint)], gap: 20).sized(:share(3))
  map = Part { name: "Map", content: :map(per_device(0, 240, 676)), sizing: :share(2) }
  parts = [list, map.only_on([:tablet, :desktop])]
  band("Results", parts, flow: kit.side_by_side_on_desktops, gap: 24, surface: :sand)
}
