// What differs between a teammate's file and the review as it now stands.
import diff
import ../rules/device { Device }
import ../rules/differences { Difference }
import ../rules/remark { Remark }
import ../rules/review { Review }
import ../state/remarks
import ./remark_parts { Number, SeverityBadge }
import ./symbols { DeviceIcon }

pub view Comparison(name: Str, file: Review) {
  live edited = differences.edited(remarks.review, file)
  live resolved = differences.resolved_or_reopened(remarks.review, file)
  live deleted = differences.deleted(remarks.review, file)

  if @edited.is_empty() and @resolved.is_empty() and @deleted.is_empty() { return }

  <section class="comparison" aria-label={name}>
    <h3>{name}</h3>
    <Rows title="Edited" listed={@edited}/>
    <Rows title="Resolved or reopened" listed={@resolved}/>
    <Rows title="Deleted here" listed={@deleted}/>
  </section>
}

view Rows(title: Str, listed: [Difference]) {
  if listed.is_empty() { return }

  <div role="group" aria-label={title}>
    <header>
      <h4>{title}</h4>
      <button
        class="small"
        aria-label="Take all under {title}"
        on.click={remarks.take_theirs(listed)}
      >
        "Take all"
      </button>
    </header>
    <ul>
      for difference in listed key key_of(difference) { <Row difference={difference}/> }
    </ul>
  </div>
}

fn key_of(difference: Difference) -> Text {
  match difference {
    :edited(ours, _) => "edited-{ours.number}"
    :resolved_or_reopened(ours, _, device) => "{device.name}-{ours.number}"
    :deleted(theirs) => "deleted-{theirs.number}"
  }
}

fn subject_of(difference: Difference) -> Text {
  match difference {
    :edited(ours, _) => "{ours.number}"
    :resolved_or_reopened(ours, _, device) => "{ours.number} on {device.name}"
    :deleted(theirs) => theirs.element_name()
  }
}

view Row(difference: Difference) {
  <li>
    match difference {
      :edited(ours, theirs) => {
        <Heading remark={ours}/>
        <div class="versions">
          <Version title="Yours" remark={ours} other={theirs}/>
          <Version title="Theirs" remark={theirs} other={ours}/>
        </div>
      }
      :resolved_or_reopened(ours, theirs, device) => {
        <Heading remark={ours}/>
        <p class="quoted muted">{ours.text}</p>
        <p class="standing">
          <DeviceIcon device={device}/>
          " {device.label}: {ours.status.on(device).name} in yours, "
          <mark>"{theirs.status.on(device).name} in theirs"</mark>
        </p>
      }
      // It has no number here, and theirs could be taken for another remark's.
      :deleted(theirs) => {
        <div class="heading">
          <strong>{theirs.element_name()}</strong>
          <SeverityBadge severity={theirs.severity}/>
        </div>
        <p class="quoted">{theirs.text}</p>
        <small class="muted">"{theirs.author} · {theirs.path()} · {theirs.standing()}"</small>
      }
    }
    <button
      class="small"
      aria-label="Take theirs for {subject_of(difference)}"
      on.click={remarks.take_theirs([difference])}
    >
      "Take theirs"
    </button>
  </li>
}

view Heading(remark: Remark) {
  <div class="heading"><Number remark={remark}/><strong>{remark.element_name()}</strong></div>
}

// One version of a remark, with a mark on whatever isn't in the other.
view Version(title: Str, remark: Remark, other: Remark) {
  <div class="version">
    <h5>{title}</h5>
    <p class="quoted"><Marked text={remark.text.trim()} other={other.text.trim()}/></p>
    <small><Fact text={remark.path()} differs={remark.element != other.element}/></small>
    <small>
      <Fact text={remark.severity.label} differs={remark.severity != other.severity}/>
      for device in Device.all {
        if remark.status.on(device) == :unaffected { continue }
        " · "
        <Fact text={device.label} differs={other.status.on(device) == :unaffected}/>
      }
    </small>
  </div>
}

view Marked(text: Str, other: Str) {
  for i, segment in diff.words(other, text) key i {
    if segment.kind != :removed {
      <Fact text={segment.text} differs={segment.kind == :added}/>
    }
  }
}

view Fact(text: Str, differs: Bool) {
  if differs { <mark>{text}</mark> } else { {text} }
}
