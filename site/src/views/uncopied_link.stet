import browser
import widgets/dialog
import ../sharing

pub view UncopiedLink() {
  if sharing.uncopied is some(link) {
    <dialog.Dialog aria-label="Link to copy by hand" on.close={sharing.dismiss_uncopied()}>
      <div class="by-hand">
        <label>
          "This browser wouldn't copy the link, so copy it from here."
          <input id="link" readonly autofocus value={link.address} on.focus={select_link()}/>
        </label>
        if not link.has_line { <p>"It has no line, only the mission and the seed."</p> }
        <button class="primary" on.click={sharing.dismiss_uncopied()}>"Done"</button>
      </div>
    </dialog.Dialog>
  }
}

fn select_link() { document.element("input#link").select() }
