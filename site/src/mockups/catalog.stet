// The screens that are under review.
import ../rules/screen { Screen }
import ./cabin
import ./checkout
import ./home
import ./search

pub const screens: List<Screen> = [
  home.design(), search.design(), cabin.design(), checkout.design(),
]
