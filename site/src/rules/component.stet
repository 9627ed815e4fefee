// What the change list is grouped by. A page stands for those of its own parts that aren't inside
// any other component. The change list breaks ties by the order of these rows.
pub table Component | label: Str {
  button            | "Button"
  cabin_card        | "Cabin card"
  cabin_page        | "Cabin page"
  checkout_page     | "Checkout page"
  field             | "Field"
  filter_chip       | "Filter chip"
  footer            | "Footer"
  header            | "Header"
  home_page         | "Home page"
  price_summary     | "Price summary"
  rating            | "Rating"
  search_page       | "Search page"
  removed           | "No longer in the mockups"
}
