// A count's note, as the words of whoever last changed it.
import ../../src/board { HerdLine }

pub view Note(text: Str, writer: Text?) {
  if text.is_blank() { return }
  <p class="note">
    if writer is some(name) { "{name}: " }
    "“{text}”"
  </p>
}

pub view HerdNote(herd: HerdLine) {
  if herd.reported is some(reported) {
    <Note text={reported.note} writer={reported.note_writer}/>
  }
}
