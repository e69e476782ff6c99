// The student's own message, and the draft that may replace it.

pub const max_length = 60

// An empty message means that the missions send their own.
pub type Outbox { pub readonly message: Text = "", pub readonly draft: Text = "" }
  claim is_sendable(@message) and is_sendable(@draft)

spec fn is_sendable(text: [u8]) -> Bool {
  text.size <= 60 and every letter in text { 32 <= letter <= 126 }
}

pub fn Outbox.new() -> Outbox { Outbox {} }

// Begins a draft from the message that was last kept.
pub fn Outbox.start_draft(edit self) {
  claim @message == old @message and @draft == @message

  @draft = @message
}

// Ignores a character that isn't printable ASCII, or that doesn't fit.
pub fn Outbox.add(edit self, character: Char) {
  claim @message == old @message
  claim if 32 <= Int(character) <= 126 and old @draft.size < 60 {
    @draft.bytes == (old @draft).bytes + [u8(Int(character))]
  } else {
    @draft == old @draft
  }

  if character is ' '..='~' and @draft.size < max_length { @draft.push_char(character) }
}

pub fn Outbox.erase(edit self) {
  claim @message == old @message
  claim @draft.bytes == (old @draft).bytes[..max(old @draft.size - 1, 0)]

  _ = @draft.pop()
}

pub fn Outbox.keep_draft(edit self) {
  claim @message == (old @draft).trim()

  @message = @draft.trim()
}
