// What differs between a teammate's file and the review as it now stands.
import diff
import ../mockups/catalog
import ../rules/device { Device }
import ../rules/differences { Difference }
import ../rules/remark { Remark }
import ../rules/review { Review }
import ../rules/taking { Taken }
import ../state/focus { Stop }
import ../state/share { AddedFile }
import ../state/store
import ./remark_parts { Number, SeverityBadge }
import ./symbols { DeviceIcon }

data Row { difference: Difference, stop: Stop, is_passed_over: Bool }
data Group { key title: Text, rows: List<Row> }

pub view Comparison(session: share.session, file: AddedFile, file_number: Int) {
  live groups = groups_for(file.review, file_number, session.taken)
  live _keeper = focus.keep_in("added-files", @groups.map(group => group.rows.map(row => row.stop)))

  if @groups.all(group => group.rows.is_empty()) { return }

  <section class="comparison" aria-label={file.name}>
    <h3>{file.name}</h3>
    for group in @groups {
      <Rows group={group} on.take={session.take_theirs(file_number, value)}/>
    }
  </section>
}

fn groups_for(file: Review, file_number: Int, taken: Taken) -> List<Group> {
  here = store.review
  lists: List<(Text, List<Difference>)> = [
    ("Edited", differences.edited(here, file)),
    ("Resolved or reopened", differences.resolved_or_reopened(here, file)),
    ("Deleted here", differences.deleted(here, file)),
    ("Joined", differences.joined(catalog.screens, here, file)),
  ]

  lists.map(((title, listed)) => Group {
    title,
    rows: listed.map(difference => Row {
      difference,
      stop: stop_of(file_number, difference),
      is_passed_over: taken.passes_over(file_number, catalog.screens, here, difference),
    }),
  })
}

fn stop_of(file_number: Int, difference: Difference) -> Stop {
  match difference {
    :edited(ours, _) => stop_for("file-{file_number}-edited", [ours])
    :resolved_or_reopened(ours, _, device) => stop_for("file-{file_number}-{device.name}", [ours])
    :deleted(theirs) => stop_for("file-{file_number}-deleted", [theirs])
    :joined(joining) => stop_for("file-{file_number}-joined", store.review.among(joining.join.ids))
  }
}

// The row's remarks are in order of number. Its name mustn't change when that order does.
fn stop_for(list: HtmlName, remarks: [Remark]) -> Stop {
  first_id = remarks.map(remark => remark.id).min() else panic("a row has a remark")
  Stop { name: "{list} {first_id}", id: "{list}-{remarks[0].number}" }
}

view Rows(group: Group, on.take: List<Difference>) {
  first = group.rows.first() else return
  offered = group.rows.filter(row => not row.is_passed_over)

  <div role="group" aria-label={group.title}>
    // Take all leaves with the rows that it takes, so its focus goes where theirs would. If some
    // stay, the key puts a disabled button in its place.
    <header on.focusin={focus.enter(first.stop)}>
      <h4>{group.title}</h4>
      <button
        class="small"
        key={offered.is_empty()}
        aria-label="Take all under {group.title}"
        disabled={offered.is_empty()}
        on.click={on.take(offered.map(row => row.difference))}
      >
        "Take all"
      </button>
    </header>
    <ul>
      for row in group.rows key row.stop.name {
        <Item row={row} on.take={on.take([row.difference])}/>
      }
    </ul>
  </div>
}

view Item(row: Row, on.take) {
  <li id={row.stop.id} tabindex="-1" on.focusin={focus.enter(row.stop)}>
    <Details difference={row.difference}/>
    if row.is_passed_over {
      <p class="passed-over">
        "Take all passes over this, since it would change something you took from another file."
      </p>
    }
    <button
      class="small"
      aria-label="Take theirs for {subject_of(row.difference)}"
      on.click={on.take()}
    >
      "Take theirs"
    </button>
  </li>
}

fn subject_of(difference: Difference) -> Text {
  match difference {
    :edited(ours, _) => "{ours.number}"
    :resolved_or_reopened(ours, _, device) => "{ours.number} on {device.name}"
    :deleted(theirs) => theirs.element_name()
    :joined(joining) => joining.join.title
  }
}

view Details(difference: Difference) {
  match difference {
    :edited(ours, theirs) => {
      <Heading remark={ours}/>
      <div class="versions">
        <Version title="Yours" remark={ours} other={theirs}/>
        <Version title="Theirs" remark={theirs} other={ours}/>
      </div>
    }
    :resolved_or_reopened(ours, theirs, device) => {
      <Heading remark={ours}/>
      <p class="quoted muted">{ours.text}</p>
      <p class="standing">
        <DeviceIcon device={device}/>
        " {device.label}: {ours.status.on(device).name} in yours, "
        <mark>"{theirs.status.on(device).name} in theirs"</mark>
      </p>
    }
    // It has no number here, and theirs could be taken for another remark's.
    :deleted(theirs) => {
      <div class="heading">
        <strong>{theirs.element_name()}</strong>
        <SeverityBadge severity={theirs.severity}/>
      </div>
      <p class="quoted">{theirs.text}</p>
      <small class="muted">"{theirs.author} · {theirs.path()} · {theirs.standing()}"</small>
    }
    :joined(joining) => {
      <div class="heading"><strong>{joining.join.title}</strong></div>
      <div class="members">
        for remark in store.review.among(joining.join.ids) {
          <span><Number remark={remark}/> {remark.element_name()}</span>
        }
      </div>
      for i, ours in joining.altered key i {
        numbers = store.review.among(ours.ids).map(remark => "{remark.number}").join(", ")
        <p class="altered">"Alters your change " <mark>{ours.title}</mark> " ({numbers})"</p>
      }
    }
  }
}

view Heading(remark: Remark) {
  <div class="heading"><Number remark={remark}/><strong>{remark.element_name()}</strong></div>
}

// One version of a remark, with a mark on whatever isn't in the other.
view Version(title: Str, remark: Remark, other: Remark) {
  <div class="version">
    <h5>{title}</h5>
    <p class="quoted"><Marked text={remark.text.trim()} other={other.text.trim()}/></p>
    <small><Fact text={remark.path()} differs={remark.element != other.element}/></small>
    <small>
      <Fact text={remark.severity.label} differs={remark.severity != other.severity}/>
      for device in Device.all {
        if remark.status.on(device) == :unaffected { continue }
        " · "
        <Fact text={device.label} differs={other.status.on(device) == :unaffected}/>
      }
    </small>
  </div>
}

view Marked(text: Str, other: Str) {
  for i, segment in diff.words(other, text) key i {
    if segment.kind != :removed {
      <Fact text={segment.text} differs={segment.kind == :added}/>
    }
  }
}

view Fact(text: Str, differs: Bool) {
  if differs { <mark>{text}</mark> } else { {text} }
}
