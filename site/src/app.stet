import ./desk { Desk }
import ./game
import ./menu { Menu }
import ./report { Report }
import ./stage { Stage }

view Page() {
  <main class="inn dark" on.keydown.escape={game.drop_draft()}>
    <Stage/>
    <aside>
      match game.screen {
        :menu => <Menu/>
        :playing => <Desk/>
        :report => <Report/>
      }
    </aside>
  </main>
}
