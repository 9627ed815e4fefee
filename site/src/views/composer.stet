// The form in which a remark is written.
import ../mockups/catalog
import ../rules/component { Component }
import ../rules/device { Device, in_words }
import ../rules/remark { Severity, Wording }
import ../rules/screen { Element }
import ../state/draft
import ../state/focus
import ./related { Related }

pub view Composer(wording: Wording) {
  path = catalog.path_to(wording.element)

  <form
    class="composer"
    aria-label="Write a remark"
    on.focusin={focus.forget_row()}
    on.submit={draft.submit()}
    on.keydown.enter={if event.ctrl or event.meta { draft.submit() }}
  >
    <div>
      if path.last() is some(element) {
        <Crumbs groups={path[..path.size - 1]}/>
        <h2>{element.name}</h2>
      } else {
        <h2>{Component.removed.label}</h2>
      }
    </div>
    <textarea
      id="remark-text"
      aria-label="Remark"
      placeholder="What's wrong, and what would be better?"
      value={wording.text}
      on.input={draft.set_text(value)}
    ></textarea>
    <DeviceChoices wording={wording} hidden_on={path.last()?.hidden_on() else []}/>
    <SeverityChoices chosen={wording.severity}/>
    <div class="buttons">
      if draft.original is none {
        <input
          aria-label="Your name"
          placeholder="Your name"
          autocomplete="name"
          value={draft.author}
          on.input={draft.set_author(value)}
        />
      }
      <button type="button" class="ghost" on.click={draft.cancel()}>"Cancel"</button>
      <button class="primary" disabled={not wording.is_complete()}>
        if draft.original is none { "Pin remark" } else { "Save" }
      </button>
    </div>
    <Related element={wording.element} except={draft.original?.id}/>
  </form>
}

// The groups around the element. Each is a button that moves the remark out to that group.
view Crumbs(groups: [Element]) {
  <div class="crumbs">
    for group in groups {
      <button
        type="button"
        class="link"
        aria-label="Attach to {group.name}"
        data-tip="Attach to this whole group"
        on.click={draft.set_element(group.id)}
      >
        {group.name}
      </button>
      <span aria-hidden="true">"›"</span>
    }
  </div>
}

view DeviceChoices(wording: Wording, hidden_on: [Device]) {
  <fieldset>
    <legend>"The problem shows on"</legend>
    <div class="choices">
      for device in Device.all {
        <label>
          <input
            type="checkbox"
            aria-label="Shows on {device.name}"
            checked={wording.shows.on(device)}
            on.change={draft.set_shows(device, checked)}
          />
          {device.label}
        </label>
      }
    </div>
    if not wording.has_device() {
      <small class="danger" role="alert">"Choose at least one."</small>
    } else if not hidden_on.is_empty() {
      <small>"It's hidden on {in_words(hidden_on)}, which may be the problem."</small>
    }
  </fieldset>
}

view SeverityChoices(chosen: Severity) {
  <fieldset>
    <legend>"Severity " <small>"· {chosen.meaning}"</small></legend>
    <div class="choices">
      for severity in Severity.all {
        <label class="level severity-{severity.name}">
          <input
            type="radio"
            name="severity"
            checked={chosen == severity}
            on.change={draft.set_severity(severity)}
          />
          {severity.label}
        </label>
      }
    </div>
  </fieldset>
}
