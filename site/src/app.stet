// The Family Front Page. press/ works the paper out, sheet/ draws it, and desk/ has the controls.
import widgets/shortcuts { Command }
import widgets/toasts { ToastList }
import widgets/tooltips { Tooltips }
import ./desk/copies { ReplaceDialog }
import ./desk/desk { Desk }
import ./desk/dials { DialPanel }
import ./desk/proofs { Proofs }
import ./desk/toolbar { Toolbar }
import ./desk/work

type Step = back | forward

const commands = [
  Command { id: Step.back, label: "Undo", keys: "mod+z" },
  Command { id: Step.forward, label: "Redo", keys: "mod+shift+z" },
]

view Page() {
  var is_whole_page = false
  var prints_tint = false
  var listener = shortcuts.Listener()

  fn press(key: KeyEvent) {
    // A field has an undo of its own, and the paper mustn't change behind a question about it.
    if key.in_text_field or copies.is_asking { return }
    step = @listener.press(key, commands) else return
    match step {
      :back => work.step_back()
      :forward => work.step_forward()
    }
  }

  <div class="newsroom dark" class.prints-tint={@prints_tint} on.keydown={press(event)}>
    <Toolbar is_whole_page={edit @is_whole_page} prints_tint={edit @prints_tint}/>
    <DialPanel/>
    <Proofs is_whole_page={@is_whole_page}/>
    <Desk/>
    <ReplaceDialog/>
    <Tooltips/>
    <ToastList/>
  </div>
}
