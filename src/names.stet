// The words and numbers that callers send. Each one's range is part of its type, so it's checked
// once, where it's read from a request or from the disk.

pub type Name = Text where is_word(it, 200)
pub type AttemptId = distinct Text

// Says where an attempt has put what it built, as a digest or a URL does.
pub type Output = Text where is_word(it, 1_000)

pub type Percent = Int where 0 <= it <= 100

// How many of a build's duplicates may run at once.
pub type Budget = Int where 0 <= it <= 10_000

fn is_word(text: Str, max_size: Int) -> Bool {
  1 <= text.size <= max_size and text.bytes.all(c => c is '!'..='~')
}
