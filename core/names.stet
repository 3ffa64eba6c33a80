// Names can't be quoted in XPath, so each is checked before it can reach an expression.

import ./problem { Problem }
import ./reading { is_name_byte, is_word }

// An NCName of "Namespaces in XML", which is an XML name that has no colon.
pub type Name = Text where is_name(it)

pub fn checked_name(text: Str) -> Name fails Problem { Name.of(text) else fail :invalid_name(text) }

fn is_name(text: Str) -> Bool {
  text.chars.first() is some(first) and can_start_name(first) and text.chars.all(can_continue_name)
}

// These two follow NameStartChar and NameChar in XML 1.0, fifth edition.
fn can_start_name(char: Char) -> Bool {
  char is 'A'..='Z' | '_' | 'a'..='z'
    or Int(char) is 0xc0..=0xd6 | 0xd8..=0xf6 | 0xf8..=0x2ff | 0x370..=0x37d | 0x37f..=0x1fff
    or Int(char) is 0x200c..=0x200d | 0x2070..=0x218f | 0x2c00..=0x2fef | 0x3001..=0xd7ff
    or Int(char) is 0xf900..=0xfdcf | 0xfdf0..=0xfffd | 0x10000..=0xeffff
}

fn can_continue_name(char: Char) -> Bool {
  can_start_name(char)
    or char is '-' | '.' | '0'..='9'
    or Int(char) is 0xb7 | 0x300..=0x36f | 0x203f..=0x2040
}

// So a name can't change the rest of an expression.
pub proof fn name_is_word(name: Name) {
  claim is_word(name.bytes)

  prove every at in 0..name.size { is_name_byte(name.bytes[at]) } by {
    ascii_byte_is_char(name, at)
  }
}

proof fn ascii_byte_is_char(text: Str, at: Int) {
  require 0 <= at < text.size
  claim if text.bytes[at] < 128 {
    any char in text.chars { Int(char) == text.bytes[at] }
  }

  if text.bytes[at] < 128 {
    utf8_chars_cut(text.bytes, at)
    index = utf8_chars(text.bytes[..at]).size
    prove text.char_list().size > index
  }
}
