// What the designer takes away: every change, by component and severity.
import icons { Icon }
import ../mockups/catalog
import ../rules/changes { Change, Section }
import ../rules/device { Device }
import ../rules/joining { Join }
import ../rules/place { Place }
import ../rules/remark { Remark, Severity }
import ../state/change_list
import ../state/choosing
import ../state/focus { Stop }
import ../state/ids
import ../state/joins
import ../state/pins
import ../state/remarks
import ../state/renumbering
import ../state/viewport
import ./join_tools { Chooser, JoinBar, TitleDialog }
import ./remark_parts { DeviceToggles, Number, Resolver, SeverityBadge, Tools }
import ./symbols { IconButton }
import ./thumbnail { Thumbnail }

pub view ChangesPage() {
  live _keeper = focus.keep_in(
    "changes-page",
    change_list.sections.map(section => section.changes.flat_map(stops_in)),
  )

  <div class="changes-page" id="changes-page" tabindex="-1">
    <div class="paper">
      <header>
        <hgroup>
          <h2>"Change list"</h2>
          <p id="summary">{changes.summary(change_list.sections, change_list.filter)}</p>
        </hgroup>
        <Exports/>
      </header>
      <Tally/>
      <Filters/>
      if not change_list.sections.is_empty() { <JoinBar/> }
      for section in change_list.sections { <ComponentSection section={section}/> }
      if remarks.all.is_empty() {
        <p class="empty">
          "There are no remarks yet. Open a screen, and click what should change."
        </p>
      } else if change_list.sections.is_empty() {
        <p class="empty">"There's nothing left to change here."</p>
      }
    </div>
  </div>
  if choosing.naming is some(naming) { <TitleDialog naming={naming}/> }
}

view Exports() {
  <div class="exports row">
    <button
      class="ghost"
      disabled={change_list.sections.is_empty()}
      on.click={renumbering.renumber(change_list.filter)}
    >
      <Icon name={icons.list_ordered}/> "Renumber"
    </button>
    <button class="ghost" on.click={Window.print()}><Icon name={icons.printer}/> "Print"</button>
    <button class="ghost" on.click={change_list.download_checklist()}>
      <Icon name={icons.download}/> "Download"
    </button>
    <button class="primary" on.click={change_list.copy_checklist()}>
      <Icon name={icons.copy_icon}/> "Copy as Markdown"
    </button>
  </div>
}

view Tally() {
  <dl class="tally">
    for severity in Severity.all {
      <div class="severity-{severity.name}">
        <dt>{severity.label}</dt>
        <dd>"{change_list.listed.count(change => change.severity() == severity)}"</dd>
      </div>
    }
  </dl>
}

view Filters() {
  live chosen = change_list.filter.device

  <div class="filters">
    <div class="segmented" role="group" aria-label="Widths">
      <button aria-pressed={@chosen is none} on.click={change_list.show_only(none)}>
        "All widths"
      </button>
      for device in Device.all {
        <button aria-pressed={@chosen == device} on.click={change_list.show_only(device)}>
          {device.label}
        </button>
      }
    </div>
    <label>
      <input
        type="checkbox"
        role="switch"
        checked={change_list.filter.has_resolved}
        on.change={change_list.show_resolved(checked)}
      />
      "Include resolved"
    </label>
  </div>
}

view ComponentSection(section: Section) {
  used_on = catalog.screens_using(section.component).join(", ")

  <section>
    <div>
      <h3>{section.component.label}</h3>
      if not used_on.is_empty() { <small class="used-on muted">"Used on {used_on}"</small> }
    </div>
    <ul>
      for change in section.changes key stop_of(change).name {
        match change.join {
          some(join) => <JoinedRow change={change} join={join}/>
          none => <Row remark={change.shown[0]}>
            if change.component != :removed {
              <Chooser change={change} name="{change.shown[0].number}"/>
            }
          </Row>
        }
      }
    </ul>
  </section>
}

fn remark_stop(remark: Remark) -> Stop {
  Stop { name: "row {remark.id}", id: "change-{remark.number}" }
}

// A joined row goes by all its remarks, shown or not, so that resolving doesn't make it another.
fn stop_of(change: Change) -> Stop {
  join = change.join else return remark_stop(change.shown[0])
  first_id = join.ids.keys().min() else panic("a join has remarks")
  Stop { name: "joined {first_id}", id: ids.joined_row(change.shown + change.left_out) }
}

// Where the focus can rest in a row, from top to bottom.
fn stops_in(change: Change) -> List<Stop> {
  if change.join is none {
    [stop_of(change)]
  } else {
    [stop_of(change)] + change.shown.map(remark_stop)
  }
}

view JoinedRow(change: Change, join: Join) {
  status = change.status()
  stop = stop_of(change)

  <li class="joined">
    <div class="about" id={stop.id} tabindex="-1" on.focusin={focus.enter(stop)}>
      <div class="heading">
        <Chooser change={change} name={join.title}/>
        <h4>{join.title}</h4>
        <IconButton
          icon={icons.pencil}
          label="Edit the title {join.title}"
          tip="Edit the title"
          class="small retitle"
          on.click={choosing.begin_retitle(join)}
        />
        <SeverityBadge severity={change.severity()}/>
      </div>
      <DeviceToggles
        name={join.title}
        status={status}
        on.press={joins.set_resolved(join, value, status.on(value) == :open)}
      />
    </div>
    <ul>
      for remark in change.shown { <Row remark={remark} is_joined={true}></Row> }
    </ul>
    if change.left_out_note() is some(note) { <small class="left-out muted">{note}</small> }
  </li>
}

// `children` start its heading.
view Row(remark: Remark, children: view(), is_joined: Bool = false) {
  place = Place(catalog.screens, remark)
  screen_number = catalog.screen_number_of(remark.element)
  device = change_list.filter.device else remark.best_seen_on()
  note_id: HtmlName = "picture-note-{remark.number}"

  <li id={remark_stop(remark).id} tabindex="-1" on.focusin={focus.enter(remark_stop(remark))}>
    if screen_number is some(number) {
      <button
        class="plain picture"
        aria-label="Show {remark.number} in its mockup"
        aria-describedby={note_id}
        data-tip="Show in its mockup"
        on.click={
          viewport.show_device(device)
          pins.visit(remark)
        }
      >
        <Thumbnail
          screen={catalog.screens[number]}
          element={remark.element}
          device={device}
          note_id={note_id}
        />
      </button>
    }
    <div class="about">
      <div class="heading">
        children()
        <Number remark={remark}/>
        <strong>{place.element}</strong>
        <span class="source">"{place.screen} · {remark.author}"</span>
        <SeverityBadge severity={remark.severity}/>
        // Any other remark has these on its screen.
        if screen_number is none { <Tools remark={remark}/> }
      </div>
      <p class="words">{remark.text}</p>
      <div class="actions">
        <Resolver remark={remark}/>
        if is_joined {
          <button
            class="ghost small"
            aria-label="Separate {remark.number}"
            on.click={joins.separate(remark.id)}
          >
            <Icon name={icons.split}/> "Separate"
          </button>
        }
      </div>
      <small class="standing muted">{remark.standing()}</small>
    </div>
  </li>
}
