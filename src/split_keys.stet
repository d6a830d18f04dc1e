// Keeps the rest of a key that arrives in parts from being taken for typing.
//
// A terminal sends an arrow as a sequence: Esc, then [ or O, perhaps some numbers, and a letter. If
// there's a pause in that, the library gives up on it, and reports each later byte as a key.
import bytes { Bytes, encode_to, try_decode }
import extra/term_ui as ui
import extra/tui { Event }

type Stage = between_keys | after_escape | in_sequence

// `ui.with_state` keeps its state as bytes from one pass to the next. A Stage never reaches the
// disk, but stet counts every type that's Bytes as saved, which is why saved/ has a record of this
// one.
Stage is Bytes

// The small o is here so that Caps Lock makes no difference. '0' to '?' are the digits and their
// separators, and Linux's console has a second [ in its function keys.
table stage_after(stage: Stage, char: Char) -> Stage {
  _             | '\x1b'            => :after_escape
  :after_escape | '[' or 'O' or 'o' => :in_sequence
  :in_sequence  | '0'..='?' or '['  => :in_sequence
  _             | _                 => :between_keys
}

// Returns true if the event is a late part of a sequence.
fn Stage.follow(edit self, event: Event) -> Bool {
  is_late_part = self is :in_sequence and event is :key(:char(_), :plain)
  match event {
    :key(:escape, _) => self = :after_escape
    :key(:char(char), :plain) => self = stage_after(self, char)
    // Esc and one more byte look like Alt, and any longer part of a sequence is unknown.
    :key(:char(char), :alt) => self = stage_after(:after_escape, char)
    :unknown(part) => for byte in part { self = stage_after(self, Char(byte)) }
    else => self = :between_keys
  }

  is_late_part
}

// Call this in every pass, before anything else asks for a key.
pub fn ignore_late_parts() {
  ui.with_state(
    kind: "split keys",
    name: "",  // A name tells components of one kind apart, and there's only one of these.
    initial: Stage.between_keys,
    read: try_decode<Stage>,
    write: encode_to<Stage>,
    children: (edit stage) => { ui.on_event(event => stage.follow(event)) },
  )
}
