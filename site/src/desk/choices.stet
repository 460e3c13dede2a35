// The controls for the invented fillers: the switches, and the menu that each has on the page.
import icons { Icon }
import widgets/menus { Menu, MenuItem }
import widgets/toasts
import ../press/editing
import ../press/fillers { usual_book_title }
import ../press/inventions { Blurb, is_wanted, weather_title }
import ../press/paper { Choices, Scale }
import ./desk
import ./fields { LabelField }
import ./work

fn choose(make_change: pure fn(edit Choices), in_run: Str? = none) {
  work.change(paper => make_change(edit paper.choices), in_run)
}

table symbol(scale: Scale) -> Str {
  :fahrenheit => "°F"
  :celsius    => "°C"
}

pub view FillerChoices() {
  live choices = work.current.choices

  <section class="stack choices" aria-labelledby="choices-title">
    <h2 id="choices-title">"Invented fillers"</h2>
    <div class="row">
      <Switch
        label="Weather"
        is_on={is_wanted(weather_title, @choices)}
        on.switch={choose(it => editing.switch_weather(edit it, value))}
      />
      <div class="segmented end" role="group" aria-label="Temperatures">
        for scale in Scale.all {
          <button
            class="small"
            aria-pressed={@choices.scale == scale}
            on.click={choose(it => it.scale = scale)}
          >
            {symbol(scale)}
          </button>
        }
      </div>
    </div>
    <Switch
      label="Advertisements"
      is_on={@choices.has_advertisements}
      on.switch={choose(it => it.has_advertisements = value)}
    />
    <Switch
      label="Guest book"
      is_on={@choices.has_guest_book}
      on.switch={choose(it => it.has_guest_book = value)}
    />
    <LabelField
      label="Title of the guest book"
      placeholder={usual_book_title}
      text={@choices.guest_book_title}
      on.write={choose(it => it.guest_book_title = copy value, in_run: "guest book")}
    />
    <p class="muted">
      if @choices.struck_out.is_empty() {
        "Click an advertisement or the weather on the page, to strike it out or make it yours."
      } else {
        "Struck out: {@choices.struck_out.join(", ")}"
      }
    </p>
    <button
      disabled={@choices.struck_out.is_empty()}
      on.click={choose(it => it.struck_out.clear())}
    >
      <Icon name={icons.rotate_ccw}/>"Bring back all that’s struck out"
    </button>
  </section>
}

view Switch(label: Str, is_on: Bool, on.switch: Bool) {
  <label>
    <input type="checkbox" role="switch" checked={is_on} on.change={on.switch(checked)}/>{label}
  </label>
}

fn strike_out(title: Text) {
  choose(it => editing.strike_out(edit it, title))
  toasts.show("Struck out “{title}”. Undo brings it back.")
}

fn make_ours(blurb: Blurb) {
  work.change(paper => editing.make_ours(edit paper, blurb))
  if work.current.greetings.last() is some(greeting) { desk.show_greeting(greeting.id) }
}

pub view InventionMenu(blurb: Blurb) {
  <Menu class="plain offer" aria-label={blurb.title}>
    view label() {}
    <MenuItem on.click={strike_out(blurb.title)}>
      <Icon name={icons.strikethrough}/>"Strike out"
    </MenuItem>
    <MenuItem on.click={make_ours(blurb)}><Icon name={icons.pen_line}/>"Make it ours"</MenuItem>
  </Menu>
}
