// The question that comes before an unfinished evening is thrown away.
import widgets/dialog { AlertDialog }
import ./dialogs
import ./presses { is_first_click }
import ./screens

pub view Leaving() {
  <AlertDialog class="leaving" aria-labelledby="leaving" on.close={dialogs.show_leaving(false)}>
    <h2 id="leaving">"Leave this evening?"</h2>
    <footer>
      <button class="primary" autofocus on.click={dialogs.show_leaving(false)}>
        "Keep playing"
      </button>

      // On a phone this appears just where the first Leave was, in the way of a double tap.
      <button on.click={if is_first_click(event) { screens.leave() }}>
        "Leave"
      </button>
    </footer>
  </AlertDialog>
}
