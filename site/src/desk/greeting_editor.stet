// The form for a greeting.
import ../press/paper { Greeting }
import ./fields { LabelField, MessageField }
import ./greetings
import ./listing { FormButtons }
import ./picture_picker { GreetingPicturePicker }
import ./work

pub view GreetingEditor(greeting: Greeting) {
  fn revise(field: Str, revised: Greeting) {
    work.revise_greeting(greeting.id, it => it = revised, in_run: "{field} {greeting.id}")
  }

  <div class="stack editor">
    <FormButtons kind={:greeting} id={greeting.id} title={greetings.title_of(greeting)}/>
    <LabelField
      id="greeting-title"
      label="Title"
      text={greeting.title}
      on.write={revise("title", Greeting { ..greeting, title: value })}
    />
    <MessageField
      label="Message"
      text={greeting.message}
      on.write={revise("message", Greeting { ..greeting, message: value })}
    />
    <LabelField
      label="Signature"
      text={greeting.signature}
      on.write={revise("signature", Greeting { ..greeting, signature: value })}
    />
    <p class="muted">{greetings.whereabouts(greeting.id)}</p>
    <GreetingPicturePicker greeting={greeting}/>
  </div>
}
