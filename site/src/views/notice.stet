// A warning that stays until it's dismissed. It has a place of its own, so it covers nothing.
pub view Notice(text: Str, on.dismiss) {
  <div class="alert warning">
    <p role="alert">{text}</p>
    <button class="small" on.click={on.dismiss()}>"Dismiss"</button>
  </div>
}
