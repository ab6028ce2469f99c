// Refuses new text that looks blank, which the types in share/texts.stet have to let through. So
// call it on whatever was typed, and not on text that's left as it was saved.
import calls
import json { Json }
import ./lookalikes { looks_blank }

// `T` is the kind of text, as in `blanks.check<Title>(title, field: "title")`.
pub fn check<T: Json + Owned>(text: Str, field: Str?) {
  claim succeeds == not looks_blank(text)

  if looks_blank(text) { fail refusal<T>(field) }
}

// A type's message has no name, so this gets it by reading an empty text as that type.
pub fn refusal<T: Json + Owned>(field: Str?) -> calls.CallError {
  _ = json.decode<T>(`""`) catch error { return calls.invalid("{error.reason}", field: field) }
  panic("each kind of text refuses an empty one")
}
