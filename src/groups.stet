// The research groups. A caller belongs to the one whose token it signed in with.

pub type Group = Text where is_name(it)

fn is_name(text: Str) -> Bool {
  1 <= text.size <= 32 and text.bytes.all(c => c is 'a'..='z' | '0'..='9' | '-')
}
