// Reads requests, and writes the lines of a batch or a lookup. README.md describes them.
import time
import ./access { Role }
import ./backlog { max_retry_delay }
import ./batch { Limit, Limits, Offer }
import ./hotels { Contract, Hotel }
import ./lookup { NightRates, Span }
import ./nights { Night, Nights, Weekdays }
import ./rates { Change, MinStay, Price, Room, Value }
import ./refusal { Refusal }

pub type Request = status | hotels(partner: Text) | show(room: Room, span: Span) | command(Command)

// A request that changes the saved data.
pub type Command =
  | set(room: Room, change: Change)
  | forget(date: Night)
  | contract(partner: Text, hotel: Hotel, contract: Contract)
  | fetch(Limits)
  | confirm(number: Int, room: Room)
  | reject(number: Int, room: Room, delay: Duration)

const weekday_letters = "MTWTFSS"
const max_batch_size = 1_000
const max_shown_nights = 1_000
const default_retry_delay = 1m

// ## Requests

// The first line of a connection gives a role and a token.
pub fn parse_sign_in(line: [u8]) -> (Role, Text) {
  text = line.utf8() else fail Refusal.denied
  ["AUTH", role, token] = text.words().list()[..] else fail Refusal.denied
  (Role.from_name(role) else fail Refusal.denied, token)
}

// Whether a line is meant as a SET, however wrong the rest of it is.
pub fn is_update(line: [u8]) -> Bool { line.utf8()?.words().first() == "SET" }

pub fn parse(line: [u8]) -> Request {
  text = line.utf8() else fail Refusal.unknown
  words = text.words().list()
  match words[..] {
    ["SET", room, first, last, weekdays, _, ..] => {
      change = Change {
        nights: parse_nights(first, last, weekdays),
        value: parse_value(words[5..]),
      }

      :command(:set(parse_room(room), change))
    }
    ["FORGET", date] => :command(:forget(parse_night(date)))
    ["GRANT", partner, hotel] => :command(:contract(partner, parse_hotel(hotel), :granted))
    ["WITHDRAW", partner, hotel] => :command(:contract(partner, parse_hotel(hotel), :withdrawn))
    ["HOTELS", partner] => :hotels(partner)
    ["FETCH", ranges] => :command(:fetch(limits(parse_limit(ranges), Int.max_value())))
    ["FETCH", ranges, days] => :command(:fetch(limits(parse_limit(ranges), parse_limit(days))))
    ["CONFIRM", number, room] => :command(:confirm(parse_number(number), parse_room(room)))
    ["REJECT", number, room] =>
      :command(:reject(parse_number(number), parse_room(room), default_retry_delay))
    ["REJECT", number, room, seconds] =>
      :command(:reject(parse_number(number), parse_room(room), parse_delay(seconds)))
    ["STATUS"] => :status
    ["SHOW", room, first, last] => :show(parse_room(room), parse_span(first, last))
    ["SET" | "FORGET" | "GRANT" | "WITHDRAW" | "HOTELS", ..]
      | ["FETCH" | "CONFIRM" | "REJECT" | "STATUS" | "SHOW", ..] => fail Refusal.args
    else => fail Refusal.unknown
  }
}

fn parse_room(word: Str) -> Room { Room.of(word) else fail Refusal.bad }

fn parse_hotel(word: Str) -> Hotel { Hotel.of(word) else fail Refusal.bad }

fn parse_nights(first: Str, last: Str, weekdays: Str) -> Nights {
  Nights.of(parse_night(first), parse_night(last), parse_weekdays(weekdays)) else fail Refusal.empty
}

fn parse_span(first_date: Str, last_date: Str) -> Span {
  (first, last) = (parse_night(first_date), parse_night(last_date))
  if last < first { fail Refusal.empty }
  if last - first + 1 > max_shown_nights { fail Refusal.bad }
  Span { first, last }
}

fn parse_night(word: Str) -> Night {
  date = time.Date.parse(word) else fail Refusal.bad
  date.day_number()
}

// Each day is its letter or a dash, so "----FS-" is Friday and Saturday.
fn parse_weekdays(word: Str) -> Weekdays {
  if word.size != 7 { fail Refusal.bad }
  var weekdays: Weekdays = [false; 7]
  for day, letter in word.bytes {
    if letter == '-' { continue }
    if letter != weekday_letters[day] { fail Refusal.bad }
    weekdays[day] = true
  }

  weekdays
}

fn parse_value(words: [Str]) -> Value {
  match words {
    ["price", amount] => :price(Price.of(parse_number(amount)) else fail Refusal.bad)
    ["minstay", count] => :min_stay(MinStay.of(parse_number(count)) else fail Refusal.bad)
    ["closed"] => :closed
    ["open"] => :open
    else => fail Refusal.bad
  }
}

// A partner who could take more than the server's largest batch gets that much.
fn limits(ranges: Limit, days: Limit) -> Limits {
  Limits { ranges: min(ranges, max_batch_size), days }
}

fn parse_limit(word: Str) -> Limit { Limit.of(parse_number(word)) else fail Refusal.bad }

fn parse_delay(seconds: Str) -> Duration {
  delay = Duration.from_seconds(parse_number(seconds))
  if delay > max_retry_delay { fail Refusal.bad }
  delay
}

fn parse_number(word: Str) -> Int { word.parse_digits(10) else fail Refusal.bad }

// ## Replies

// After its number, a range is written just as SET's arguments are.
pub fn range_line(number: Int, offer: Offer) -> Text {
  range = offer.change.nights
  dates = "{time.Date.from_day_number(range.first)} {time.Date.from_day_number(range.last)}"
  "{number} {offer.room} {dates} {weekdays_text(range.weekdays)} {value_text(offer.change.value)}"
}

pub fn night_line(row: NightRates) -> Text {
  var line = "{time.Date.from_day_number(row.night)}"
  for slot in [row.price, row.min_stay, row.availability] {
    if slot is some(value) { line.add(" {value_text(value)}") }
  }

  line
}

fn weekdays_text(weekdays: Weekdays) -> Text {
  var text = ""
  for day, is_included in weekdays {
    text.add(if is_included { weekday_letters[day..day + 1] } else { "-" })
  }

  text
}

fn value_text(value: Value) -> Text {
  match value {
    :price(amount) => "price {amount}"
    :min_stay(count) => "minstay {count}"
    :closed => "closed"
    :open => "open"
  }
}
