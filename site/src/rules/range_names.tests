// Reads a range's name as the audience would, without the page's own reader.

pub fn value_of(text: Str) -> F64 { text.to_float() else panic("not a number") }

pub fn is_true_of(name: Str, number: F64) -> Bool {
  match name.words().list() {
    [only] => value_of(only) == number
    [first, "to", last] => value_of(first) <= number <= value_of(last)
    [low, "to", "under", under] => value_of(low) <= number < value_of(under)
    ["Under", under] => number < value_of(under)
    [low, "or", "more"] => value_of(low) <= number
    else => panic("not a range")
  }
}
