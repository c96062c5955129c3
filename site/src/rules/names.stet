// Names as they show on the page, which is what the rule for new names in sheet.stet goes by.
import unicode

// Two names look the same if they have the same key. Case makes no difference, a run of spaces
// counts as one, and invisible characters count as nothing.
pub fn shown_key(name: Str) -> Text {
  // Taking a character out may bring a letter and its accent together, so it's keyed again.
  unicode.name_key(visible_words(unicode.name_key(name)))
}

// Whether nothing in the name is visible.
pub fn looks_blank(name: Str) -> Bool {
  // `trim` changes no answer. It lets the prover see that a valid new name is a valid saved one.
  unicode.trim(name).is_empty() or visible_words(name).is_empty()
}

fn visible_words(name: Str) -> Text {
  words =
    unicode.split_where(name, is_gap).map(word => unicode.split_where(word, is_invisible).join(""))
  words.filter(word => not word.is_empty()).join(" ")
}

// Unicode doesn't call Braille's blank cell a space, but it shows as one.
fn is_gap(letter: Char) -> Bool { letter.is_space() or letter == '\u{2800}' }

// The last four mark where an annotation or an object was, in text that's pasted from a document.
fn is_invisible(letter: Char) -> Bool {
  unicode.is_default_ignorable(letter)
    or unicode.category(letter) == :control
    or letter is '\u{fff9}'..='\u{fffc}'
}
