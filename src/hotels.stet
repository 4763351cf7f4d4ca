// The hotels that rooms belong to, and whether a partner may sell them.
import ./rates { Room }

// A hotel as the team names it.
pub type Hotel = Text
  where 1 <= it.size <= 128 and it.bytes.all(byte => byte is '!'..='~' and byte != '/')

// This stands for every hotel that has never been named for a partner.
pub const others: Hotel = "*"

pub type Contract = granted | withdrawn

// A room's hotel is its name before the first `/`, or its whole name if it has none.
pub fn of(room: Room) -> Text { room.cut('/').0 }

expect of("alpina/double/sea-view") == "alpina" and of("old") == "old" and of("/a") == ""
