// The question that comes before an unfinished evening is thrown away.
import widgets/dialog { AlertDialog }
import ./game

pub view Leaving() {
  <AlertDialog class="leaving" aria-labelledby="leaving" on.close={game.keep_playing()}>
    <h2 id="leaving">"Leave this evening?"</h2>
    <footer>
      <button class="primary" autofocus on.click={game.keep_playing()}>"Keep playing"</button>
      <button on.click={game.leave()}>"Leave"</button>
    </footer>
  </AlertDialog>
}
