// What a form holds for one question. It's a 16-bit code, so that it fits in a vector's lane.

pub type Code = u16

// Nothing was stored. This is the one code that a record can't contain.
pub const blank: Code = 0xfffe
pub const refusal: Code = 0xffff

// Every other code is an answer, including zero.
pub type Answer = Code where it < blank

pub const max_answer = blank - 1

// The answers from `low` to `high`, including both.
pub data Span { low: Answer, high: Answer } where low <= high

pub fn Span.has(self, code: Code) -> Bool { @low <= code <= @high }
