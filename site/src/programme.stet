// The dialog in which How to play and Who's who are each shown.
import widgets/dialog

pub view Programme(title: Str, children: view(), on.close, ...dialog) {
  <dialog.Dialog class="programme" aria-labelledby="leaflet" on.close={on.close()} ...>
    <h2 id="leaflet" tabindex="-1" autofocus>{title}</h2>
    children()
    <footer>
      // The press mustn't take the focus from a field, or a refusal could go and move the button.
      <button class="primary" on.mousedown={event.prevent_default()} on.click={on.close()}>
        "Back to the table"
      </button>
    </footer>
  </dialog.Dialog>
}
