// Names are printed, and are given to the player as arguments, where they mustn't look like
// options.
pub type Name = Text
  where is_name(it), "can't be blank, begin with - or +, or have control characters"

// The species of birds that were reported without one.
pub const unknown_species: Name = "unknown"

fn is_name(text: Str) -> Bool {
  not text.is_blank()
    and not text.starts_with("-")
    and not text.starts_with("+")
    and not text.char_list().any(c => c.is_unsafe_to_print())
}

expect is_name(each("BA123", "north-1", "Möwen", "herring gulls"))
expect not is_name(each("", " ", "-x", "+1", "a\nb", "a\tb"))
