// What people call a shutdown or an exchanger, such as spring-2028 or E-101A.

// A name goes in a path as it is.
pub type Name = Text where is_name(it), "must be 1 to 40 letters, digits, hyphens or underscores"

fn is_name(text: Str) -> Bool {
  1 <= text.size <= 40 and text.bytes.all(b => b.is_letter() or b.is_digit() or b is '-' | '_')
}

expect is_name("E-101A") and not is_name("") and not is_name("E/101") and not is_name("..")
