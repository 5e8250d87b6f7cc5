// What a person may write in a parcel.
import ../map/kinds { Gauge }

// With no wrappers on, even the longest message fits the narrowest road.
pub const longest_message = 12
claim every gauge: Gauge { longest_message <= gauge.width }

pub type Message = Text
  where 1 <= it.size <= longest_message and it.bytes.all(letter => letter is ' '..='~')

pub fn read_message(typed: Str) -> Message? { Message.of(typed.trim().upper_ascii()) }

expect read_message(" Hello, Ann! ") == "HELLO, ANN!"
expect read_message(each("", "  ", "thirteen long", "café")) is none
