// What the server and the page both know about a round. A form shows the message that follows each
// `where`.

pub type Stage = preparing | open | closed

pub type Title = Text
  where not it.is_blank() and it.char_count() <= 80, "Enter a title of up to 80 characters."

pub type Note = Text where it.char_count() <= 500, "Keep this to 500 characters."
pub type KeyRow = Text where it.char_count() <= 80, "Keep the extra letters to 80 characters."

pub const usual_keys = "ŋ ñ ɛ ɔ ə ɨ '"

// `keys` has the letters that speakers get buttons for, with spaces between them.
pub data Details { title: Title, instructions: Note = "", keys: KeyRow = usual_keys }
