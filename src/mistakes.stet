// How a reader refuses its input.

// Something wrong in what staff wrote, in words for them.
pub data Mistake { message: Text }

pub fn mistake(message: Str) -> never { fail Mistake { message } }
