// Guards for a button that can come up under the pointer, in the way of a press that was meant for
// whatever was there before. keys.stet guards against held keys.

// A button that a click brings up could get the second half of a double click. Stet drops that by
// itself for half a second, and this catches a slower one.
pub fn is_first_click(click: PointerEvent) -> Bool { click.click_count < 2 }

// Buttons that come up by themselves wait for any late press to pass. Their view notes each pointer
// that goes down among them, and says when the wait is over.
pub type Wait { is_over: Bool = false, was_last_press_early: Bool = false }

pub fn Wait.new() -> Wait { Wait {} }
pub fn Wait.end(edit self) { @is_over = true }
pub fn Wait.note_press(edit self) { @was_last_press_early = not @is_over }

// A pointer that went down on a disabled button still clicks it, if it's enabled before it lifts.
// A key's click has no count.
fn Wait.allows(self, click: PointerEvent) -> Bool {
  click.click_count == 0 or not @was_last_press_early
}

pub view WaitingButton(wait: Wait, children: view(), on.press, ...button) {
  <button ... disabled={not wait.is_over} on.click={if wait.allows(event) { on.press() }}>
    children()
  </button>
}
