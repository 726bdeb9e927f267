// Writes a file's name so that a POSIX shell reads it as one word, which isn't taken for an option.
// shlex.quote leaves more names bare than NOTES.md allows.
pub fn quote(name: Str) -> Text {
  path = if name.starts_with("-") { "./{name}" } else { "{name}" }
  is_plain =
    path.bytes.all(byte => byte is 'a'..='z' | 'A'..='Z' | '0'..='9' | '_' | '.' | '/' | '-')
  if is_plain { path } else { "'" + path.replace("'", `'\''`) + "'" }
}
