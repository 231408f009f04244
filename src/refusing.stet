// Refusals that say what's wrong. One of std's errors may leave its message out, and then sends
// just its code, so package.stet has the other modules make theirs here.
import error { Sentence }

pub fn refusal(status: u16, take message: Sentence, code: Sentence) -> error.Error {
  error.new(status, message, code)
}
