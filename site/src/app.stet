import icons { Icon }
import widgets/toasts { ToastList }
import widgets/tooltips { Tooltips }
import ./desk/desk { Desk }
import ./desk/dials { DialPanel }
import ./desk/proofs { Proofs }
import ./desk/work

var is_whole_page = false

view Page() {
  <div class="newsroom dark">
    <Toolbar/>
    <Desk/>
    <DialPanel/>
    <Proofs is_whole_page={@is_whole_page}/>
    <Tooltips/>
    <ToastList/>
  </div>
}

view Toolbar() {
  <header class="toolbar">
    <h1>"The Family Front Page"</h1>
    <button
      class="ghost icon"
      aria-label="Undo"
      data-tip="Undo"
      disabled={not work.can_undo}
      on.click={work.step_back()}
    >
      <Icon name={icons.undo_2}/>
    </button>
    <button
      class="ghost icon"
      aria-label="Redo"
      data-tip="Redo"
      disabled={not work.can_redo}
      on.click={work.step_forward()}
    >
      <Icon name={icons.redo_2}/>
    </button>
    <button
      class="ghost wide-only"
      aria-pressed={@is_whole_page}
      on.click={@is_whole_page = not @is_whole_page}
    >
      <Icon name={icons.scan}/>"Whole page"
    </button>
  </header>
}
