// The student's own message, and the draft that may replace it.

pub const max_length = 60

// An empty message means that the missions send their own.
pub type Outbox { pub readonly message: Text = "", pub readonly draft: Text = "" }

pub fn Outbox.new() -> Outbox { Outbox {} }

// Begins a draft from the message that was last kept.
pub fn Outbox.start_draft(edit self) { @draft = @message }

// Ignores a character that isn't printable ASCII, or that doesn't fit.
pub fn Outbox.add(edit self, character: Char) {
  if character is ' '..='~' and @draft.size < max_length { @draft.push_char(character) }
}

pub fn Outbox.erase(edit self) { _ = @draft.pop() }

pub fn Outbox.keep_draft(edit self) { @message = @draft.trim() }
