// The form in a dialog that asks for a reason or a remark before something is done.

// `accept` is the button's label. The children say what's being asked, and end with a RemarkField.
pub view RemarkForm(accept: Str, is_destructive: Bool, children: view(), on.close, ...form) {
  <form ...>
    children()
    <footer>
      <button class={if is_destructive { "danger" } else { "primary" }}>
        {accept}
      </button>
      <button type="button" on.click={on.close()}>"Not now"</button>
    </footer>
  </form>
}

// Its `name` has to be the mutation's own, for a refusal to be shown beside it.
pub view RemarkField(label: Str, ...textarea) {
  <div><label>{label} <textarea rows="3" autofocus ...></textarea></label></div>
}
