// Helpers that the tests of several modules share.
import ./fraction { Fraction }

pub fn inches(text: Str) -> Fraction { fraction.parse(text) else panic("a test's measurement") }
