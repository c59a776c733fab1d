// The research groups. A caller belongs to the one whose token it signed in with.

pub type Group = Text where is_name(it)

fn is_name(text: Str) -> Bool {
  1 <= text.size <= 32 and text.bytes.all(c => c is 'a'..='z' | '0'..='9' | '-')
}

// The group with this name looks after the instrument.
pub fn is_facility(group: Group) -> Bool { group == "facility" }

// Whether the caller may see what's in a group's tubes, and cancel its runs.
pub fn may_handle(caller: Group, owner: Group) -> Bool { caller == owner or is_facility(caller) }
