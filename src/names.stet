// The names of jobs.

// A name is also the name of the job's folders, so it has to be one that Linux accepts.
pub type Name = Text
  where is_name(it),
    "has to be 1 to 255 bytes, with no slash, space or control character, and no dot at the start"

fn is_name(text: Str) -> Bool {
  1 <= text.size <= 255
    and not text.starts_with(".")
    and text.bytes.all(byte => byte > ' ' and byte != '/' and byte != 0x7f)
}

expect is_name("fluid.re100") and is_name("شبیه‌سازی.۱") and is_name("x".repeat(255))
expect not is_name(each("", ".", "..", ".hidden", "a/b", "a b", "a\n"))
expect not is_name("x".repeat(256))

// Jobs of one kind, such as the runs of a parameter sweep, are expected to behave alike.
pub fn kind_of(name: Str) -> Str {
  claim name.starts_with(result) and not result.has('.')
  claim result.size == name.size or name[result.size] == '.'

  name.cut('.').0
}

expect kind_of("fluid.re0.5") == "fluid" and kind_of("fluid") == "fluid"
