// The fields whose text has a limit. Each kind has its own input, since it's the type of an input's
// value that refuses too long a text, and that type can't be generic.
import ../press/paper { Heading, Label, Message, longest_heading, longest_label, longest_message }

pub view HeadingField(label: Str, text: Heading, on.write: Heading, ...input) {
  <Limited label={label} text={text} limit={longest_heading}>
    view control(limit) {
      <input autocomplete="off" maxlength={limit} value={text} on.input={on.write(value)} .../>
    }
  </Limited>
}

pub view LabelField(label: Str, text: Label, on.write: Label, ...input) {
  <Limited label={label} text={text} limit={longest_label}>
    view control(limit) {
      <input autocomplete="off" maxlength={limit} value={text} on.input={on.write(value)} .../>
    }
  </Limited>
}

pub view MessageField(label: Str, text: Message, on.write: Message) {
  <Limited label={label} text={text} limit={longest_message}>
    view control(limit) {
      <textarea maxlength={limit} value={text} on.input={on.write(value)}></textarea>
    }
  </Limited>
}

view Limited(label: Str, text: Str, limit: Int, control: view(Int)) {
  <label>{label} control(limit)</label>

  // A browser counts an emoji as two toward `maxlength`, so it may stop one short.
  if text.utf16_size() >= limit - 1 {
    <small class="warning" role="status">"There’s only room for {limit} characters here."</small>
  }
}
