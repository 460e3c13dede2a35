import ./press/edition { compose }
import ./sample
import ./sheet/sheet { Sheet }

var paper = sample.retirement()
live printed = compose(@paper)

view Page() {
  <main class="table">
    for index in 0..@printed.pages.size {
      <Sheet edition={@printed} index={index} masthead={@paper.masthead} dials={@paper.dials}/>
    }
  </main>
}
