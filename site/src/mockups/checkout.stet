import ../rules/device { per_device }
import ../rules/part { Flow, Part, group, row, text }
import ../rules/screen { Screen }
import ./kit { band, button, cabin_card, field, icon_label }

const terms =
  "Free to cancel until May 7. After that, the first night and the fees aren't refunded."

pub fn design() -> Screen {
  order = band("Order", [form(), stay()], flow: kit.side_by_side_on_desktops, gap: 40, padding: 32)
  Screen(kit.page("Checkout", [order]), :checkout_page)
}

fn form() -> Part {
  contact = [field("Name", "Morag Bell"), field("Email", "morag@example.com")]
  parts = [
    text("Heading", :title, "Confirm and pay"),
    group("Contact", contact, flow: kit.stacked_on_phones),
    payment(),
    button("Pay now").sized(:share(1)),
    text("Terms", :fine_print, terms),
  ]

  group("Form", parts, gap: 20)
}

fn payment() -> Part {
  parts = [
    icon_label("Heading", :lock, :strong, "Pay by card"),
    field("Card number", "0000 0000 0000 0000"),
    row("Card details", [
      field("Expires", "08/29"), field("Code", "123"), field("Postcode", "PH34"),
    ]),
  ]

  group("Payment", parts, gap: 14, padding: 18, surface: :card)
}

fn stay() -> Part {
  parts = [cabin_card(:heron).only_on([:tablet, :desktop]), kit.price_summary()]
  columns = per_device(Flow.stack, :row, :stack)
  group("Your stay", parts, flow: columns, gap: 24, padding: 16, surface: :sand).sized(:fixed(380))
}
