// The frame that the dialogs share.
import icons { Icon }
import widgets/dialog
import ./shield

pub view Poster(title: Str, children: view(), on.close) {
  <dialog.Dialog
    class="poster"
    aria-label={title}
    on.close={on.close()}
    on.click={shield.raise(event)}
  >
    <header>
      <h2>{title}</h2>
      <button class="ghost icon" aria-label="Close" on.click={on.close()}>
        <Icon name={icons.x}/>
      </button>
    </header>
    children()
  </dialog.Dialog>
}
