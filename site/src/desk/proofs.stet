// The pages, with a place to click over each story, greeting and invention.
import ../press/frame { Area, margin, page_width, sheet_height, sheet_width }
import ../sheet/sheet { Sheet }
import ./album
import ./choices { InventionMenu }
import ./desk
import ./pinning { PinButton }
import ./work

const masthead_area = Area { x: margin, y: 80, width: page_width, height: 340 }

pub view Proofs(is_whole_page: Bool) {
  <main class="proofs" class.is-whole-page={is_whole_page} tabindex="0" aria-label="Your newspaper">
    for index in 0..work.printed.pages.size {
      <div class="proof">
        <Sheet
          edition={work.printed}
          index={index}
          paper={work.current}
          photo_address={key => album.address(key)}
        />
        <Handles page={index + 1}/>
        <Inventions index={index}/>
      </div>
    }
  </main>
}

// These are shortcuts for a pointer. The lists have the same controls for a keyboard.
view Handles(page: Int) {
  <div class="handles" aria-hidden="true">
    if page == 1 {
      <Handle area={masthead_area} on.open={desk.show_masthead()}></Handle>
    }
    for article in work.printed.articles key article.story.id {
      id = article.story.id
      for i, piece in article.pieces key i {
        if piece.block.page != page { continue }
        (rect, notch) = (piece.block.rect, piece.block.notch)
        <Handle
          area={piece.area}
          class.is-notched={notch.span > 0}
          style.--notch-right="{percent(notch.span, rect.span)}%"
          style.--notch-top="{percent(notch.top, rect.height)}%"
          data-story={id}
          on.open={desk.show_story(id)}
        >
          if i == 0 and page == 1 {
            <PinButton class="plain tack" tabindex="-1" label="Pin" id={id}/>
          }
        </Handle>
      }
    }
    for printed in work.printed.greetings key printed.greeting.id {
      if printed.seat.page != page { continue }
      id = printed.greeting.id
      <Handle area={printed.area} data-greeting={id} on.open={desk.show_greeting(id)}></Handle>
    }
  </div>
}

// No list has these, so the keyboard reaches them here.
view Inventions(index: Size) {
  for filler in work.printed.fillers.get(index) else []
      key (filler.blurb?.title, filler.slot.rect) {
    blurb = filler.shown_blurb() else continue
    <Over class="invention" area={filler.area}><InventionMenu blurb={blurb}/></Over>
  }
}

view Handle(area: Area, on.open, children: view(), ...div) {
  <Over class="handle" area={area} ...>
    <div class="opener" role="presentation" on.click={on.open()}></div>
    children()
  </Over>
}

view Over(area: Area, children: view(), ...div) {
  <div
    style.left="{percent(area.x, sheet_width)}%"
    style.top="{percent(area.y, sheet_height)}%"
    style.width="{percent(area.width, sheet_width)}%"
    style.height="{percent(area.height, sheet_height)}%"
    ...
  >
    children()
  </div>
}

fn percent(part: Int, whole: Int) -> F64 { 100.0 * F64(part) / F64(whole) }
