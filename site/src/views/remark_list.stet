// The remarks on the screen that's being looked at.
import avatar { Avatar }
import icons { Icon }
import ../rules/device { in_words }
import ../rules/remark { Remark }
import ../state/focus { Stop }
import ../state/ids
import ../state/pins
import ../state/store
import ../state/viewport
import ./related { Related }
import ./remark_parts { Number, Resolver, SeverityBadge, Tools }

pub view RemarkList() {
  live _keeper = focus.keep_in("side-panel", [pins.pinned.map(stop_of), pins.hidden.map(stop_of)])

  if pins.on_screen.is_empty() {
    <p class="empty">"Nobody has remarked on this screen yet."</p>
  }
  if not pins.pinned.is_empty() {
    <section id="pinned">
      <h2>
        <Icon name={icons.map_pin}/> if viewport.is_comparing {
          "Pinned at every width"
        } else {
          "Pinned at this width"
        }
      </h2>
      <Cards listed={pins.pinned}/>
    </section>
  }
  if not pins.hidden.is_empty() {
    <section id="hidden">
      <h2>
        <Icon name={icons.eye_off}/> if viewport.is_comparing {
          "Hidden at some widths"
        } else {
          "Hidden at this width"
        }
      </h2>
      <Cards listed={pins.hidden}/>
    </section>
  }
}

view Cards(listed: [Remark]) {
  <ul>
    for remark in listed { <Card remark={remark}/> }
  </ul>
}

fn stop_of(remark: Remark) -> Stop { Stop { name: "card {remark.id}", id: ids.card(remark) } }

view Card(remark: Remark) {
  element = viewport.screen.element(remark.element) else return
  hidden_on = element.hidden_on()
  is_followed = pins.followed?.id == remark.id

  <li
    class="remark"
    id={stop_of(remark).id}
    class.followed={is_followed}
    tabindex="-1"
    on.focusin={focus.enter(stop_of(remark))}
  >
    <button
      class="plain heading"
      aria-label="Follow {remark.number}, {element.name}"
      on.click={pins.follow(remark.id)}
    >
      <Number remark={remark}/>
      <strong>{element.name}</strong>
      <SeverityBadge severity={remark.severity}/>
    </button>
    <p class="words">{remark.text}</p>
    if store.review.join_of(remark.id) is some(join) {
      <p class="joined-as">
        <Icon name={icons.merge}/><span>"Joined as " <b>{join.title}</b></span>
      </p>
    }
    <div class="byline">
      <Avatar name={remark.author} class="face" aria-hidden="true"/>
      <span class="credit">
        {remark.author}
        if not hidden_on.is_empty() { " · hidden on {in_words(hidden_on)}" }
      </span>
      <Tools remark={remark}/>
    </div>
    <Resolver remark={remark}/>
    if is_followed { <Related element={remark.element} except={remark.id}/> }
  </li>
}
