// The form for a greeting.
import icons { Icon }
import widgets/toasts
import ../press/lists
import ../press/paper { Greeting }
import ./fields { LabelField, MessageField }
import ./greetings
import ./picture_picker { GreetingPicturePicker }
import ./work

pub view GreetingEditor(greeting: Greeting) {
  fn revise(field: Str, revised: Greeting) {
    work.revise_greeting(greeting.id, it => it = revised, in_run: "{field} {greeting.id}")
  }

  <div class="stack editor">
    <div class="row">
      <button class="small" on.click={greetings.close()}>
        <Icon name={icons.arrow_left}/>"All greetings"
      </button>
      <button class="small ghost danger end" on.click={delete(greeting)}>
        <Icon name={icons.trash_2}/>"Delete"
      </button>
    </div>
    <LabelField
      id="greeting-title"
      label="Title"
      text={greeting.title}
      on.write={revise("title", Greeting { ..greeting, title: value })}
    />
    <MessageField
      label="Message"
      text={greeting.message}
      on.write={revise("message", Greeting { ..greeting, message: value })}
    />
    <LabelField
      label="Signature"
      text={greeting.signature}
      on.write={revise("signature", Greeting { ..greeting, signature: value })}
    />
    <p class="muted">{greetings.whereabouts(greeting.id)}</p>
    <GreetingPicturePicker greeting={greeting}/>
  </div>
}

fn delete(greeting: Greeting) {
  id = greeting.id
  toasts.show("Deleted “{greetings.title_of(greeting)}”. Undo brings it back.")
  greetings.leave()
  Window.focus("write-greeting")
  work.change(paper => lists.remove(edit paper.greetings, id))
}
