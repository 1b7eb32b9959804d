// Lets other tests write keys as a script does, as in "17 TAG 450 BOOKS".
pub fn parse(text: Str) -> List<Keystroke> {
  lowered = text.lower_ascii()
  from_words(lowered.words().list())
}
