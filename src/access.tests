// A caller who hasn't signed in, for tests that call the commands directly.
pub fn caller_for(book_name: Str, side: Side) -> Caller {
  Caller { book_name, side, token_name: "" }
}
