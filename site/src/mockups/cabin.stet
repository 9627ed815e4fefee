import ../rules/device { everywhere, per_device }
import ../rules/part { Flow, Part, group, row, text }
import ../rules/screen { Screen }
import ./kit { band, button, field, icon, icon_label, photo, rating }

const description = "A larch A-frame on its own spit of land, twelve miles from the nearest shop. "
  + "Row out before breakfast, and watch for ospreys from the bath."

pub fn design() -> Screen {
  overview = band("Overview", [title_row(), gallery()])
  details = band("Details", [about(), booking()], flow: kit.stacked_on_phones, gap: 32)
  Screen(kit.page("Cabin", [overview, details]), :cabin_page)
}

fn title_row() -> Part {
  title = group("Title", [text("Name", :title, "Heron House"), rating("4.9")], gap: 6)
  share = button("Share", emphasis: :faint).only_on([:tablet, :desktop])
  row("Title row", [title, share, icon("Save icon", :heart)])
}

fn gallery() -> Part {
  height = per_device(0, 150, 184)
  others = [photo("Dusk photo", :dusk, height), photo("Winter photo", :snow, height)]
  more = group("More photos", others, flow: per_device(Flow.row, :row, :stack))
  main = photo("Main photo", :lake, per_device(230, 300, 380)).sized(:share(2))
  group("Gallery", [main, more.only_on([:tablet, :desktop])], flow: kit.side_by_side_on_desktops)
}

fn about() -> Part {
  amenities = [
    icon_label("Sleeps 4", :guests, :body, "Sleeps 4"),
    icon_label("Wood stove", :flame, :body, "Wood stove"),
    icon_label("Rowboat", :boat, :body, "Rowboat"),
    icon_label("Dogs", :paw, :body, "Dogs"),
    icon_label("No signal", :no_signal, :body, "No signal"),
  ]

  parts = [
    text("Heading", :heading, "About the cabin"),
    text("Description", :body, description),
    group("Amenities", amenities, flow: everywhere(Flow.wrap), gap: 22),
  ]

  group("About", parts, gap: 18)
}

fn booking() -> Part {
  dates = row("Dates", [field("Arrive", "May 14"), field("Leave", "May 17")])
  parts = [dates, kit.price_summary(), button("Reserve").sized(:share(1))]
  group("Booking card", parts, gap: 18, padding: 20, surface: :card).sized(:fixed(320))
}
