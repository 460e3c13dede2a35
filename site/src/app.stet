import icons { Icon }
import widgets/toasts { ToastList }
import widgets/tooltips { Tooltips }
import ./desk/desk { Desk }
import ./desk/dials { DialPanel }
import ./desk/work
import ./sheet/sheet { Sheet }

view Page() {
  <div class="newsroom dark">
    <Toolbar/>
    <Desk/>
    <DialPanel/>
    <main class="proofs">
      for index in 0..work.printed.pages.size {
        <Sheet edition={work.printed} index={index} paper={work.current}/>
      }
    </main>
    <Tooltips/>
    <ToastList/>
  </div>
}

view Toolbar() {
  <header class="toolbar">
    <h1>"The Family Front Page"</h1>
    <button
      class="ghost icon"
      aria-label="Undo"
      data-tip="Undo"
      disabled={not work.can_undo}
      on.click={work.step_back()}
    >
      <Icon name={icons.undo_2}/>
    </button>
    <button
      class="ghost icon"
      aria-label="Redo"
      data-tip="Redo"
      disabled={not work.can_redo}
      on.click={work.step_forward()}
    >
      <Icon name={icons.redo_2}/>
    </button>
  </header>
}
