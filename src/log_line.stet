// What one line of the log means.
import ./motion { Height, Reading, Time }
import ./name { Name }
import ./weight { Weight }

pub table Kind | title: Str {
  warmup       | "warm-up"
  work         | "work"
}

pub type Line = reading(Reading) | next_set(Kind, Weight) | lifter(Name) | comment

pub table Problem | message: Str {
  not_a_reading   | "expected seconds and meters"
  bad_time        | "the time isn't a count of seconds"
  bad_height      | "the height isn't within 10 meters"
  bad_load        | "expected a load in kilograms"
  bad_name        | "expected a name"
}

const separators = ascii_set(", \t")
const lifter_word = "lifter"
const byte_order_mark = "\u{feff}"

// Reads "12.34 1.402", "12.34,1.402", "warmup 60", "work 100", "lifter Ben", a blank line or a
// # comment.
pub fn parse(bytes: [u8]) -> Line {
  content = content_of(bytes)
  if content.is_empty() { return :comment }

  text = content.utf8() else {
    is_about_lifter = fields_of(content.utf8_lossy()).first() == lifter_word
    fail if is_about_lifter { Problem.bad_name } else { Problem.not_a_reading }
  }

  fields = fields_of(text)
  if fields.first() == lifter_word {
    [_, given] = fields else fail Problem.bad_name
    return :lifter(name.parse(given) else fail Problem.bad_name)
  }

  [first, second] = fields else fail Problem.not_a_reading
  if Kind.from_name(first) is some(kind) {
    return :next_set(kind, weight.parse(second) else fail Problem.bad_load)
  }

  seconds = first.to_float() else fail Problem.not_a_reading
  meters = second.to_float() else fail Problem.not_a_reading
  :reading(Reading {
    time: parse_time(seconds) else fail Problem.bad_time,
    height: parse_height(meters) else fail Problem.bad_height,
  })
}

// A header only has names, so a line with a number in it is a reading or a load that went wrong.
pub fn may_be_header(bytes: [u8]) -> Bool {
  content_of(bytes).utf8_lossy().split_in(separators).all(field => field.to_float() is none)
}

// The time that a bad line begins with, as "4.91 nan" does.
pub fn time_of(bytes: [u8]) -> Time? {
  text = content_of(bytes).utf8_lossy()
  parse_time(try (try fields_of(text).first()).to_float())
}

fn content_of(line: [u8]) -> [u8] {
  (line.strip_prefix(byte_order_mark) else line).cut('#').0.trim()
}

fn fields_of(text: Str) -> List<Str> {
  text.split_in(separators).filter(field => not field.is_empty())
}

fn parse_time(seconds: F64) -> Time? { Time.of(try (seconds * 1000.0).round().to_int()) }

fn parse_height(meters: F64) -> Height? { Height.of(try (meters * 1000.0).round().to_int()) }
