// The design system of Tarn, a made-up site for renting cabins. Its screens share these components.
import ../rules/device { PerDevice, everywhere, per_device }
import ../rules/part { Emphasis, Flow, Glyph, Part, Scene, Surface, group, row, text }
import ../rules/typesetting { Style }

pub const stacked_on_phones = per_device(Flow.stack, :row, :row)
pub const side_by_side_on_desktops = per_device(Flow.stack, :stack, :row)

pub fn page(name: Str, take bands: List<Part>) -> Part {
  group(name, [header()] + bands + [footer()], gap: 0, surface: :paper)
}

// A strip across the whole page, with the page's margins.
pub fn band(
  name: Str,
  take children: List<Part>,
  flow: PerDevice<Flow> = everywhere(Flow.stack),
  gap: Int = 20,
  padding: Int = 24,
  is_centered: Bool = false,
  surface: Surface = :clear,
) -> Part {
  group(
    name,
    children,
    flow: flow,
    gap: gap,
    padding: padding,
    padding_x: per_device(20, 32, 56),
    is_centered: is_centered,
    surface: surface,
  )
}

pub fn photo(name: Str, scene: Scene, height: PerDevice<Int>) -> Part {
  Part { name, content: :photo(scene, height) }
}

pub fn icon(name: Str, glyph: Glyph) -> Part {
  Part { name, content: :icon(glyph), sizing: :natural }
}

pub fn icon_label(name: Str, glyph: Glyph, style: Style, label: Str) -> Part {
  Part { name, content: :icon_label(glyph, style, label), sizing: :natural }
}

pub fn button(label: Str, emphasis: Emphasis = :solid) -> Part {
  Part {
    name: "{label} button",
    content: :button(emphasis, label),
    sizing: :natural,
    component: :button,
  }
}

pub fn field(label: Str, entry: Str) -> Part {
  Part { name: "{label} field", content: :field(label, entry), component: :field }
}

pub fn rating(score: Str) -> Part {
  icon_label("Rating", :star, :caption, score).instance_of(:rating)
}

pub table Cabin | title: Str    | place: Str              | price: Int | score: Str | scene: Scene {
  heron         | "Heron House" | "Loch Arkaig, sleeps 4" | 180        | "4.9"      | :lake
  ember         | "Ember Hut"   | "Glen Affric, sleeps 2" | 125        | "4.8"      | :autumn
  drift         | "Snowdrift"   | "Cairngorms, sleeps 6"  | 240        | "4.7"      | :snow
  owl           | "Owl's Rest"  | "Galloway, sleeps 2"    | 110        | "5.0"      | :night
}

pub fn cabin_card(cabin: Cabin) -> Part {
  parts = [
    photo("Photo", cabin.scene, per_device(150, 150, 170)),
    row("Title row", [text("Name", :strong, cabin.title).sized(:share(1)), rating(cabin.score)]),
    text("Place", :caption, cabin.place),
    text("Price", :strong, "${cabin.price}"),
  ]

  group("{cabin.title} card", parts, gap: 8, padding: 14, surface: :card).instance_of(:cabin_card)
}

pub fn price_summary() -> Part {
  lines = [
    price_line("Nights", :body, "$180 × 3 nights", "$540"),
    price_line("Fees", :body, "Fees", "$86"),
    price_line("Total", :strong, "Total", "$626"),
  ]

  group("Price summary", lines, gap: 10).instance_of(:price_summary)
}

fn price_line(name: Str, style: Style, label: Str, amount: Str) -> Part {
  left = text("{name} label", style, label).sized(:share(1))
  row("{name} line", [left, text("{name} amount", style, amount)])
}

fn links(name: Str, labels: [Str], style: Style) -> Part {
  parts = labels.map(label => text("{label} link", style, label))
  row(name, parts, gap: 28).sized(:natural)
}

fn header() -> Part {
  parts = [
    icon_label("Logo", :logo, :heading, "Tarn").sized(:share(1)),
    links("Navigation", ["Cabins", "Regions", "Journal", "Gift cards"], :body).only_on([:desktop]),
    button("Sign in", emphasis: :outline).only_on([:tablet, :desktop]),
    icon("Menu icon", :menu).only_on([:phone, :tablet]),
  ]

  band("Header", parts, flow: everywhere(Flow.row), gap: 24, padding: 16, is_centered: true)
    .instance_of(:header)
}

fn footer() -> Part {
  parts = [
    icon_label("Logo", :logo, :strong, "Tarn").sized(:share(1)),
    links("Footer links", ["About", "Hosting", "Help", "Privacy"], :fine_print),
  ]

  band(
    "Footer",
    parts,
    flow: stacked_on_phones,
    gap: 12,
    padding: 32,
    is_centered: true,
    surface: :forest,
  ).instance_of(:footer)
}
