import widgets/toasts
import ./desk { Desk }
import ./drawing { Drawing }
import ./game
import ./menu { Menu }
import ./report { Report }
import ./stage { Stage }

view Page() {
  <main class="inn dark" on.keydown.escape={game.drop_draft()}>
    if game.screen == :report { <Drawing/> } else { <Stage/> }
    <aside>
      match game.screen {
        :menu => <Menu/>
        :playing => <Desk/>
        :report => <Report/>
      }
    </aside>
    <toasts.ToastList/>
  </main>
}
