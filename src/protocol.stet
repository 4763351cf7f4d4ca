// Reads requests. README.md lists them.
import time
import ./access { Role }
import ./nights { Night, Nights, Weekdays }
import ./rates { Change, MinStay, Price, Room, Value }
import ./refusal { Refusal }

pub type Request = status | command(Command)

// A request that changes the saved data.
pub type Command = set(room: Room, change: Change)

const weekday_letters = "MTWTFSS"

// The first line of a connection gives a role and a token.
pub fn parse_sign_in(line: [u8]) -> (Role, Text) {
  text = line.utf8() else fail Refusal.denied
  ["AUTH", role, token] = text.words().list()[..] else fail Refusal.denied
  (Role.from_name(role) else fail Refusal.denied, token)
}

pub fn parse(line: [u8]) -> Request {
  text = line.utf8() else fail Refusal.unknown
  words = text.words().list()
  match words[..] {
    ["SET", room, first, last, weekdays, _, ..] => {
      change = Change {
        nights: parse_nights(first, last, weekdays),
        value: parse_value(words[5..]),
      }

      :command(:set(parse_room(room), change))
    }
    ["STATUS"] => :status
    ["SET" | "STATUS", ..] => fail Refusal.args
    else => fail Refusal.unknown
  }
}

fn parse_room(word: Str) -> Room { Room.of(word) else fail Refusal.bad }

fn parse_nights(first: Str, last: Str, weekdays: Str) -> Nights {
  Nights.of(parse_night(first), parse_night(last), parse_weekdays(weekdays)) else fail Refusal.empty
}

fn parse_night(word: Str) -> Night {
  date = time.Date.parse(word) else fail Refusal.bad
  date.day_number()
}

// Each day is its letter or a dash, so "----FS-" is Friday and Saturday.
fn parse_weekdays(word: Str) -> Weekdays {
  if word.size != 7 { fail Refusal.bad }
  var weekdays: Weekdays = [false; 7]
  for day, letter in word.bytes {
    if letter == '-' { continue }
    if letter != weekday_letters[day] { fail Refusal.bad }
    weekdays[day] = true
  }

  weekdays
}

fn parse_value(words: [Str]) -> Value {
  match words {
    ["price", amount] => :price(Price.of(parse_number(amount)) else fail Refusal.bad)
    ["minstay", count] => :min_stay(MinStay.of(parse_number(count)) else fail Refusal.bad)
    ["closed"] => :closed
    ["open"] => :open
    else => fail Refusal.bad
  }
}

fn parse_number(word: Str) -> Int { word.parse_digits(10) else fail Refusal.bad }
