// The line below the mockup, which says what to do and what the pins mean.
import ../state/draft
import ./layers { LayersButton }

pub view HintBar() {
  <div class="hint-bar">
    <p>
      if draft.wording is none {
        <b>"Click an element"</b> " or " <b>"drag around several"</b> " to pin a remark."
      } else {
        "Click or drag again to move this remark."
      }
    </p>
    <div class="legend" aria-hidden="true">
      <span><i class="open"></i> "Open here"</span>
      <span><i></i> "Fine here"</span>
      <span><i class="resolved"></i> "Resolved here"</span>
      <span><i class="several">"×3"</i> "Several"</span>
    </div>
    <LayersButton/>
  </div>
}
