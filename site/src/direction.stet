// A name or an address may be in a script that's written from right to left, such as Arabic. A
// browser would then turn the figures and words beside it too, and show a phone number backwards.

// Gives text its own direction, which stops at its ends. Unlike `<bdi>`, this also works inside a
// message or a tooltip, and whatever direction marks were pasted with the text.
pub fn isolated(text: Str) -> Text {
  // Nothing before the Hebrew letters can turn text.
  if text.chars.list().all(character => character < '\u{590}') { return text }

  var inside = ""
  for character in text.chars {
    // The text's own isolates, or a paragraph's end, would close this one in the wrong place.
    match character {
      '\u{2066}'..='\u{2069}' => continue
      '\n' | '\r' | '\u{1c}'..='\u{1e}' | '\u{85}' | '\u{2029}' => inside.push(' ')
      else => inside.push_char(character)
    }
  }

  "\u{2068}{inside}\u{2069}"
}

expect isolated("Villa 12, Cambérène") == "Villa 12, Cambérène"
expect isolated("مسجد\u{2069}\u{2029}12") == "\u{2068}مسجد 12\u{2069}"
