// The question that comes before an unfinished evening is thrown away.
import widgets/dialog { AlertDialog }
import ./game

pub view Leaving() {
  <AlertDialog class="leaving" aria-labelledby="leaving" on.close={game.keep_playing()}>
    <h2 id="leaving">"Leave this evening?"</h2>
    <footer>
      <button class="primary" autofocus on.click={game.keep_playing()}>"Keep playing"</button>

      // On a phone this appears just where the first Leave was, in the way of a double tap.
      <button on.click={if event.click_count < 2 { game.leave() }}>
        "Leave"
      </button>
    </footer>
  </AlertDialog>
}
