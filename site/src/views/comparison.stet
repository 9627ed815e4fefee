// What differs between a teammate's file and the review as it now stands.
import diff
import ../mockups/catalog
import ../rules/device { Device }
import ../rules/differences { Difference }
import ../rules/joining { Joining }
import ../rules/remark { Remark }
import ../rules/review { Review }
import ../state/focus { Stop }
import ../state/remarks
import ../state/store
import ./remark_parts { Number, SeverityBadge }
import ./symbols { DeviceIcon }

// `position` tells this file's rows from those of the others.
pub view Comparison(name: Str, file: Review, position: Int) {
  live edited = differences.edited(store.review, file)
  live resolved = differences.resolved_or_reopened(store.review, file)
  live deleted = differences.deleted(store.review, file)
  live joined = differences.joined(catalog.screens, store.review, file)
  live stops = [@edited, @resolved, @deleted].map(
    listed => listed.map(row => stop_of(position, row))
  ) + [@joined.map(row => joined_stop(position, row))]
  live _keeper = focus.keep_in("added-files", @stops)

  if @stops.all(listed => listed.is_empty()) { return }

  <section class="comparison" aria-label={name}>
    <h3>{name}</h3>
    <Rows title="Edited" listed={@edited} position={position}/>
    <Rows title="Resolved or reopened" listed={@resolved} position={position}/>
    <Rows title="Deleted here" listed={@deleted} position={position}/>
    <JoinedRows listed={@joined} position={position}/>
  </section>
}

view Rows(title: Str, listed: [Difference], position: Int) {
  first = listed.first() else return
  offered = listed.filter(difference => not is_passed_over(position, difference))

  <Group
    title={title}
    first_row={stop_of(position, first)}
    is_all_passed_over={offered.is_empty()}
    on.take_all={remarks.take_theirs(position, offered)}
  >
    for difference in listed key stop_of(position, difference).name {
      <Row difference={difference} position={position}/>
    }
  </Group>
}

fn is_passed_over(position: Int, difference: Difference) -> Bool {
  remarks.taken.passes_over(position, catalog.screens, store.review, difference)
}

view JoinedRows(listed: [Joining], position: Int) {
  first = listed.first() else return
  offered = listed.filter(joining => not remarks.taken.passes_over_join(position, joining))

  <Group
    title="Joined"
    first_row={joined_stop(position, first)}
    is_all_passed_over={offered.is_empty()}
    on.take_all={remarks.take_joins(position, offered)}
  >
    for joining in listed key joined_stop(position, joining).name {
      <JoinedRow joining={joining} position={position}/>
    }
  </Group>
}

view Group(title: Str, first_row: Stop, is_all_passed_over: Bool, children: view(), on.take_all) {
  <div role="group" aria-label={title}>
    // Take all leaves with the rows that it takes, so its focus goes where theirs would. If some
    // stay, the key puts a disabled button in its place.
    <header on.focusin={focus.enter(first_row)}>
      <h4>{title}</h4>
      <button
        class="small"
        key={is_all_passed_over}
        aria-label="Take all under {title}"
        disabled={is_all_passed_over}
        on.click={on.take_all()}
      >
        "Take all"
      </button>
    </header>
    <ul>children()</ul>
  </div>
}

view PassedOver() {
  <p class="passed-over">
    "Take all passes over this, since it would change something you took from another file."
  </p>
}

fn stop_of(position: Int, difference: Difference) -> Stop {
  match difference {
    :edited(ours, _) => stop_for("file-{position}-edited", ours)
    :resolved_or_reopened(ours, _, device) => stop_for("file-{position}-{device.name}", ours)
    :deleted(theirs) => stop_for("file-{position}-deleted", theirs)
  }
}

fn stop_for(list: HtmlName, remark: Remark) -> Stop {
  Stop { name: "{list} {remark.id}", id: "{list}-{remark.number}" }
}

fn subject_of(difference: Difference) -> Text {
  match difference {
    :edited(ours, _) => "{ours.number}"
    :resolved_or_reopened(ours, _, device) => "{ours.number} on {device.name}"
    :deleted(theirs) => theirs.element_name()
  }
}

view Row(difference: Difference, position: Int) {
  stop = stop_of(position, difference)

  <li id={stop.id} tabindex="-1" on.focusin={focus.enter(stop)}>
    match difference {
      :edited(ours, theirs) => {
        <Heading remark={ours}/>
        <div class="versions">
          <Version title="Yours" remark={ours} other={theirs}/>
          <Version title="Theirs" remark={theirs} other={ours}/>
        </div>
      }
      :resolved_or_reopened(ours, theirs, device) => {
        <Heading remark={ours}/>
        <p class="quoted muted">{ours.text}</p>
        <p class="standing">
          <DeviceIcon device={device}/>
          " {device.label}: {ours.status.on(device).name} in yours, "
          <mark>"{theirs.status.on(device).name} in theirs"</mark>
        </p>
      }
      // It has no number here, and theirs could be taken for another remark's.
      :deleted(theirs) => {
        <div class="heading">
          <strong>{theirs.element_name()}</strong>
          <SeverityBadge severity={theirs.severity}/>
        </div>
        <p class="quoted">{theirs.text}</p>
        <small class="muted">"{theirs.author} · {theirs.path()} · {theirs.standing()}"</small>
      }
    }
    if is_passed_over(position, difference) { <PassedOver/> }
    <button
      class="small"
      aria-label="Take theirs for {subject_of(difference)}"
      on.click={remarks.take_theirs(position, [difference])}
    >
      "Take theirs"
    </button>
  </li>
}

fn joined_stop(position: Int, joining: Joining) -> Stop {
  members = store.review.among(joining.join.ids)
  first_id = members.map(remark => remark.id).min() else panic("a join has remarks")
  Stop {
    name: "file-{position}-joined {first_id}",
    id: "file-{position}-joined-{members[0].number}",
  }
}

view JoinedRow(joining: Joining, position: Int) {
  stop = joined_stop(position, joining)

  <li id={stop.id} tabindex="-1" on.focusin={focus.enter(stop)}>
    <div class="heading"><strong>{joining.join.title}</strong></div>
    <div class="members">
      for remark in store.review.among(joining.join.ids) {
        <span><Number remark={remark}/> {remark.element_name()}</span>
      }
    </div>
    for i, ours in joining.altered key i {
      numbers = store.review.among(ours.ids).map(remark => "{remark.number}").join(", ")
      <p class="altered">"Alters your change " <mark>{ours.title}</mark> " ({numbers})"</p>
    }
    if remarks.taken.passes_over_join(position, joining) { <PassedOver/> }
    <button
      class="small"
      aria-label="Take theirs for {joining.join.title}"
      on.click={remarks.take_joins(position, [joining])}
    >
      "Take theirs"
    </button>
  </li>
}

view Heading(remark: Remark) {
  <div class="heading"><Number remark={remark}/><strong>{remark.element_name()}</strong></div>
}

// One version of a remark, with a mark on whatever isn't in the other.
view Version(title: Str, remark: Remark, other: Remark) {
  <div class="version">
    <h5>{title}</h5>
    <p class="quoted"><Marked text={remark.text.trim()} other={other.text.trim()}/></p>
    <small><Fact text={remark.path()} differs={remark.element != other.element}/></small>
    <small>
      <Fact text={remark.severity.label} differs={remark.severity != other.severity}/>
      for device in Device.all {
        if remark.status.on(device) == :unaffected { continue }
        " · "
        <Fact text={device.label} differs={other.status.on(device) == :unaffected}/>
      }
    </small>
  </div>
}

view Marked(text: Str, other: Str) {
  for i, segment in diff.words(other, text) key i {
    if segment.kind != :removed {
      <Fact text={segment.text} differs={segment.kind == :added}/>
    }
  }
}

view Fact(text: Str, differs: Bool) {
  if differs { <mark>{text}</mark> } else { {text} }
}
