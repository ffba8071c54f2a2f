// The frame of the page.
import widgets/dialog
import widgets/shortcuts
import widgets/toasts
import widgets/tooltips
import ./desk
import ./views/cover { Cover }
import ./views/rulebook { RulebookEditor }
import ./views/screens { Screens }
import ./views/steady

type Command = undo | redo

const commands: List<shortcuts.Command<Command>> = [
  shortcuts.Command { id: :undo, label: "Undo", keys: "mod+z" },
  shortcuts.Command { id: :redo, label: "Redo", keys: "mod+shift+z" },
]

view Page() {
  var listener = shortcuts.Listener()

  fn press(key: KeyEvent) {
    // A text field has an undo of its own.
    if key.in_text_field { return }
    command = @listener.press(key, commands) else return
    match command {
      :undo => desk.undo()
      :redo => desk.redo()
    }
  }

  <steady.Frame on.keydown={press(event)}>
    <Cover/>
    <main class="desk">
      if desk.is_unreadable {
        <p class="alert warning" role="alert">
          "The yearbook that was saved in this browser couldn’t be read, so this is the example."
        </p>
      }
      if not screens.is_narrow { <div class="sheet beside"><RulebookEditor/></div> }
      <Screens/>
    </main>
    <dialog.ConfirmDialog/>
    <toasts.ToastList/>
    <tooltips.Tooltips/>
  </steady.Frame>
}
