// What differs between a teammate's file and the review as it now stands.
import diff
import ../mockups/catalog
import ../rules/device { Device }
import ../rules/differences { Difference }
import ../rules/joining { Joining }
import ../rules/remark { Remark }
import ../rules/taking { Taken }
import ../state/focus { Stop }
import ../state/share { AddedFile }
import ../state/store
import ./remark_parts { Number, SeverityBadge }
import ./symbols { DeviceIcon }

pub view Comparison(session: share.session, file: AddedFile, file_number: Int) {
  live edited = differences.edited(store.review, file.review)
  live resolved = differences.resolved_or_reopened(store.review, file.review)
  live deleted = differences.deleted(store.review, file.review)
  live joined = differences.joined(catalog.screens, store.review, file.review)
  live stops = [@edited, @resolved, @deleted].map(
    listed => listed.map(row => stop_of(file_number, row))
  ) + [@joined.map(row => joined_stop(file_number, row))]
  live _keeper = focus.keep_in("added-files", @stops)

  if @stops.all(listed => listed.is_empty()) { return }

  <section class="comparison" aria-label={file.name}>
    <h3>{file.name}</h3>
    <Rows session={session} title="Edited" listed={@edited} file_number={file_number}/>
    <Rows
      session={session}
      title="Resolved or reopened"
      listed={@resolved}
      file_number={file_number}
    />
    <Rows session={session} title="Deleted here" listed={@deleted} file_number={file_number}/>
    <JoinedRows session={session} listed={@joined} file_number={file_number}/>
  </section>
}

view Rows(session: share.session, title: Str, listed: [Difference], file_number: Int) {
  first = listed.first() else return
  offered = listed.filter(difference => not is_passed_over(session.taken, file_number, difference))

  <Group
    title={title}
    first_row={stop_of(file_number, first)}
    is_all_passed_over={offered.is_empty()}
    on.take_all={session.take_theirs(file_number, offered)}
  >
    for difference in listed key stop_of(file_number, difference).name {
      <Row session={session} difference={difference} file_number={file_number}/>
    }
  </Group>
}

fn is_passed_over(taken: Taken, file_number: Int, difference: Difference) -> Bool {
  taken.passes_over(file_number, catalog.screens, store.review, difference)
}

view JoinedRows(session: share.session, listed: [Joining], file_number: Int) {
  first = listed.first() else return
  offered = listed.filter(joining => not session.taken.passes_over_join(file_number, joining))

  <Group
    title="Joined"
    first_row={joined_stop(file_number, first)}
    is_all_passed_over={offered.is_empty()}
    on.take_all={session.take_joins(file_number, offered)}
  >
    for joining in listed key joined_stop(file_number, joining).name {
      <JoinedRow session={session} joining={joining} file_number={file_number}/>
    }
  </Group>
}

view Group(title: Str, first_row: Stop, is_all_passed_over: Bool, children: view(), on.take_all) {
  <div role="group" aria-label={title}>
    // Take all leaves with the rows that it takes, so its focus goes where theirs would. If some
    // stay, the key puts a disabled button in its place.
    <header on.focusin={focus.enter(first_row)}>
      <h4>{title}</h4>
      <button
        class="small"
        key={is_all_passed_over}
        aria-label="Take all under {title}"
        disabled={is_all_passed_over}
        on.click={on.take_all()}
      >
        "Take all"
      </button>
    </header>
    <ul>children()</ul>
  </div>
}

view PassedOver() {
  <p class="passed-over">
    "Take all passes over this, since it would change something you took from another file."
  </p>
}

fn stop_of(file_number: Int, difference: Difference) -> Stop {
  match difference {
    :edited(ours, _) => stop_for("file-{file_number}-edited", ours)
    :resolved_or_reopened(ours, _, device) => stop_for("file-{file_number}-{device.name}", ours)
    :deleted(theirs) => stop_for("file-{file_number}-deleted", theirs)
  }
}

fn stop_for(list: HtmlName, remark: Remark) -> Stop {
  Stop { name: "{list} {remark.id}", id: "{list}-{remark.number}" }
}

fn subject_of(difference: Difference) -> Text {
  match difference {
    :edited(ours, _) => "{ours.number}"
    :resolved_or_reopened(ours, _, device) => "{ours.number} on {device.name}"
    :deleted(theirs) => theirs.element_name()
  }
}

view Row(session: share.session, difference: Difference, file_number: Int) {
  stop = stop_of(file_number, difference)

  <li id={stop.id} tabindex="-1" on.focusin={focus.enter(stop)}>
    match difference {
      :edited(ours, theirs) => {
        <Heading remark={ours}/>
        <div class="versions">
          <Version title="Yours" remark={ours} other={theirs}/>
          <Version title="Theirs" remark={theirs} other={ours}/>
        </div>
      }
      :resolved_or_reopened(ours, theirs, device) => {
        <Heading remark={ours}/>
        <p class="quoted muted">{ours.text}</p>
        <p class="standing">
          <DeviceIcon device={device}/>
          " {device.label}: {ours.status.on(device).name} in yours, "
          <mark>"{theirs.status.on(device).name} in theirs"</mark>
        </p>
      }
      // It has no number here, and theirs could be taken for another remark's.
      :deleted(theirs) => {
        <div class="heading">
          <strong>{theirs.element_name()}</strong>
          <SeverityBadge severity={theirs.severity}/>
        </div>
        <p class="quoted">{theirs.text}</p>
        <small class="muted">"{theirs.author} · {theirs.path()} · {theirs.standing()}"</small>
      }
    }
    if is_passed_over(session.taken, file_number, difference) { <PassedOver/> }
    <button
      class="small"
      aria-label="Take theirs for {subject_of(difference)}"
      on.click={session.take_theirs(file_number, [difference])}
    >
      "Take theirs"
    </button>
  </li>
}

fn joined_stop(file_number: Int, joining: Joining) -> Stop {
  members = store.review.among(joining.join.ids)
  first_id = members.map(remark => remark.id).min() else panic("a join has remarks")
  Stop {
    name: "file-{file_number}-joined {first_id}",
    id: "file-{file_number}-joined-{members[0].number}",
  }
}

view JoinedRow(session: share.session, joining: Joining, file_number: Int) {
  stop = joined_stop(file_number, joining)

  <li id={stop.id} tabindex="-1" on.focusin={focus.enter(stop)}>
    <div class="heading"><strong>{joining.join.title}</strong></div>
    <div class="members">
      for remark in store.review.among(joining.join.ids) {
        <span><Number remark={remark}/> {remark.element_name()}</span>
      }
    </div>
    for i, ours in joining.altered key i {
      numbers = store.review.among(ours.ids).map(remark => "{remark.number}").join(", ")
      <p class="altered">"Alters your change " <mark>{ours.title}</mark> " ({numbers})"</p>
    }
    if session.taken.passes_over_join(file_number, joining) { <PassedOver/> }
    <button
      class="small"
      aria-label="Take theirs for {joining.join.title}"
      on.click={session.take_joins(file_number, [joining])}
    >
      "Take theirs"
    </button>
  </li>
}

view Heading(remark: Remark) {
  <div class="heading"><Number remark={remark}/><strong>{remark.element_name()}</strong></div>
}

// One version of a remark, with a mark on whatever isn't in the other.
view Version(title: Str, remark: Remark, other: Remark) {
  <div class="version">
    <h5>{title}</h5>
    <p class="quoted"><Marked text={remark.text.trim()} other={other.text.trim()}/></p>
    <small><Fact text={remark.path()} differs={remark.element != other.element}/></small>
    <small>
      <Fact text={remark.severity.label} differs={remark.severity != other.severity}/>
      for device in Device.all {
        if remark.status.on(device) == :unaffected { continue }
        " · "
        <Fact text={device.label} differs={other.status.on(device) == :unaffected}/>
      }
    </small>
  </div>
}

view Marked(text: Str, other: Str) {
  for i, segment in diff.words(other, text) key i {
    if segment.kind != :removed {
      <Fact text={segment.text} differs={segment.kind == :added}/>
    }
  }
}

view Fact(text: Str, differs: Bool) {
  if differs { <mark>{text}</mark> } else { {text} }
}
