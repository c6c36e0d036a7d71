// The kinds of field that several routes read, and the refusal of a bad field.
import error

// Postgres can't store a NUL in text.
pub type Name = Text
  where 1 <= it.char_count() <= 100 and not it.has(0),
    "must have 1 to 100 characters, none of them NUL"

// A time in a request. One that's read from a table is a plain Moment, since earlier builds saved
// times outside these years.
pub type Time = Moment where year_0 <= it < year_10000, "must be in the years 0 to 9999, in UTC"

const year_0 = Moment.from_seconds(-62_167_219_200)
const year_10000 = Moment.from_seconds(253_402_300_800)

pub fn invalid(field: Str, take reason: error.Sentence) -> error.Error {
  error.with_field(error.bad_request(reason), field)
}
