// What makes a good name for a course. It has 1 to 30 characters, and isn't blank.
//
// A name can come from three places, and each is treated in its own way:
// - A typed one loses the spaces at its ends first, since the player can't see them.
// - A link's is taken or refused just as it stands, so that a friend gets what was shared.
// - A saved one only has to be a Name, which may be blank. Links once brought such names in, and a
//   course whose name couldn't be read would be lost.
import unicode

const longest_name = 30

// The characters are Unicode code points.
pub type Name = Text where 1 <= it.char_count() <= longest_name, "a name has 1 to 30 characters"

// A blank name is refused in the same words. A `where` can't take its message from a constant, so
// a test keeps the two alike.
pub const name_limit = "a name has 1 to {longest_name} characters"

// What the editor says while it has no good name.
pub const name_advice = "Use 1 to {longest_name} characters."

pub fn is_blank(name: Name) -> Bool { unicode.trim(name).is_empty() }

// The name that the editor makes of this text, if it makes one.
pub fn typed_name(text: Str) -> Name? { Name.of(Text(unicode.trim(text))) }
