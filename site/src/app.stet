import widgets/toasts
import ./desk { Desk }
import ./dialogs
import ./drawing { Drawing }
import ./help { Help }
import ./keys
import ./leaving { Leaving }
import ./menu { Menu }
import ./report { Report }
import ./screens
import ./stage { Stage }

view Page() {
  <main class="inn dark" on.keydown={keys.press(event)}>
    if screens.current == :report { <Drawing/> } else { <Stage/> }
    <aside>
      match screens.current {
        :menu => <Menu/>
        :playing => <Desk/>
        :report => <Report/>
      }
    </aside>
    if dialogs.is_help_open { <Help/> }
    if dialogs.is_asking_to_leave { <Leaving/> }
    <toasts.ToastList/>
  </main>
}
