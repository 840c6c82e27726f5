// Addresses in a game, which count from its first byte.

// The console has 24 address lines.
pub const max_game_size = 1 << 24

pub type Address = Int where 0 <= it <= max_game_size

// The bytes from `start` up to, but not including, `end`.
pub data Span { start: Address, end: Address } where start <= end

pub fn Span.size(self) -> Address { @end - @start }

pub spec fn Span.has(self, at: Int) -> Bool { @start <= at < @end }

pub spec fn Span.is_within(self, outer: Span) -> Bool {
  outer.start <= @start and @end <= outer.end
}

pub spec fn Span.is_apart_from(self, other: Span) -> Bool {
  @end <= other.start or other.end <= @start
}

// Whether its first and last bytes are in the same bank.
pub spec fn Span.is_in_one_bank(self, bank_size: Int) -> Bool {
  bank_size > 0 and @end <= (@start / bank_size + 1) * bank_size
}

// Whether all of it is in the bank with this number.
pub spec fn Span.is_in_bank(self, bank: Int, bank_size: Int) -> Bool {
  bank * bank_size <= @start and @end <= (bank + 1) * bank_size
}

pub Span is Shown {
  fn text(self) -> Text { "{hex(@start)}..{hex(@end)}" }
}

pub fn hex(address: Int) -> Text { "0x{address.hex(6)}" }

// Reads a decimal number, or a hexadecimal one that begins with 0x.
pub fn parse_number(text: Str) -> Address? {
  number = if text.strip_prefix("0x") is some(digits) {
    digits.parse_digits(16)
  } else {
    text.parse_digits(10)
  }

  Address.of(try number)
}

expect parse_number("0x1F") == 31 and parse_number("31") == 31
expect parse_number(each("", "0x", "-1", "1f", "0x1000001", "99999999999999999999")) is none
