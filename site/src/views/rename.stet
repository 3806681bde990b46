// The dialog in which someone is given a new name.
import widgets/dialog
import ../reading
import ../rules/person { Id }
import ../story/plan { Objection }

pub view RenameDialog(id: Id, on.close) {
  live present = reading.planned_name(id)
  var typed = reading.planned_name(id)
  var objection: Objection? = none

  fn submit() {
    @objection = reading.rename(id, @typed)
    if @objection is none { on.close() } else { Window.focus("new-name") }
  }

  <dialog.Dialog class="renamer" aria-labelledby="rename-title" on.close={on.close()}>
    <form on.submit={submit()}>
      <h2 id="rename-title">"What will {@present} go by?"</h2>
      <label>
        "Name"
        <input
          id="new-name"
          autofocus
          autocomplete="off"
          spellcheck="false"
          aria-invalid={@objection is not none}
          aria-describedby="rename-note"
          value={edit @typed}
          on.input={@objection = none}
        />
      </label>
      <div id="rename-note">
        if @objection is some(it) {
          <p class="alert danger" role="alert">{it.message}</p>
        } else {
          <p class="aside">"The pages that are already in the album keep the old name."</p>
        }
      </div>
      <footer>
        <button type="button" on.click={on.close()}>"Cancel"</button>
        <button class="primary">"Rename"</button>
      </footer>
    </form>
  </dialog.Dialog>
}
