// What a script uses in place of `expect`.

pub data Failed { what: Text }

pub fn check(holds: Bool, what: Str) {
  if not holds { fail Failed { what } }
}

expect check(false, "it holds") fails Failed { what: "it holds" }
