import widgets/toasts
import ./desk { Desk }
import ./drawing { Drawing }
import ./game
import ./help { Help }
import ./keys
import ./leaving { Leaving }
import ./menu { Menu }
import ./report { Report }
import ./stage { Stage }

view Page() {
  <main class="inn dark" on.keydown={keys.press(event)}>
    if game.screen == :report { <Drawing/> } else { <Stage/> }
    <aside>
      match game.screen {
        :menu => <Menu/>
        :playing => <Desk/>
        :report => <Report/>
      }
    </aside>
    if game.is_help_open { <Help/> }
    if game.is_asking_to_leave { <Leaving/> }
    <toasts.ToastList/>
  </main>
}
