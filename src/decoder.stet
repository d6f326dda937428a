// Turns the raw bytes between tags into clean text, however they're cut into chunks.
//
// The text is emitted in pieces. Each is valid UTF-8, with its escapes resolved, with a plain space
// for any whitespace or control character, and with no two spaces in a row.
import ./plain_text

const whitespace = ascii_set(" \t\r\n")
const replacement: u32 = 0xFFFD

// An escape's size from its & up to its semicolon, which leaves room for padding, as in
// &#x0001F980.
const max_escape_size = 12

pub type Decoder {
  // An escape that hasn't reached its semicolon yet.
  escape: [u8; max_escape_size] = [0; max_escape_size],
  escape_size: Size = 0,

  // A code point that still misses bytes, with the range that its next byte has to be in.
  code: u32 = 0,
  missing: Size = 0,
  next_low: u8 = 0x80,
  next_high: u8 = 0xBF,
} where escape_size <= max_escape_size
  claim every at in 0..@escape_size { @escape[at] is '!'..='~' }
  claim @missing <= 3 and 0x80 <= @next_low <= @next_high <= 0xBF
  claim @missing == 0 or ends_as_character(@code, @missing, @next_low, @next_high)

// Whatever bytes complete this code point, it's no surrogate, and isn't past U+10FFFF.
spec fn ends_as_character(code: Int, missing: Int, next_low: Int, next_high: Int) -> Bool {
  scale = if missing == 1 { 1 } else if missing == 2 { 64 } else { 4096 }
  lowest = (code * 64 + next_low - 0x80) * scale
  highest = (code * 64 + next_high - 0x80 + 1) * scale - 1
  highest < 0xD800 or (lowest > 0xDFFF and highest <= 0x10FFFF)
}

pub fn Decoder.new() -> Decoder { Decoder {} }

pub inline fn Decoder.decode(edit self, bytes: [u8], emit: fn([u8])) {
  var at: Size = 0
  while at < bytes.size {
    if @escape_size > 0 {
      if not @continue_escape(bytes[at], emit) { @begin(bytes[at], emit) }
    } else if @missing > 0 {
      if not @continue_code_point(bytes[at], emit) { @begin(bytes[at], emit) }
    } else {
      after_spaces = bytes.skip(at, whitespace)
      if after_spaces > at { emit(" ") }
      at = after_spaces
      end = plain_text.end(bytes, at)
      if end > at { emit(bytes[at..end]) }
      if end == bytes.size { return }
      at = end
      @begin(bytes[at], emit)
    }

    at += 1
  }
}

// Ends the text. An unfinished escape stays as it was written, and an unfinished code point is
// invalid.
pub fn Decoder.flush(edit self, emit: fn([u8])) {
  if @escape_size > 0 { emit(@escape[..@escape_size]) }
  if @missing > 0 { emit_code_point(replacement, emit) }
  @escape_size = 0
  @missing = 0
}

fn Decoder.begin(edit self, byte: u8, emit: fn([u8])) {
  match byte {
    '&' => {
      @escape[0] = byte
      @escape_size = 1
    }
    0..=0x7F => emit_code_point(byte, emit)
    0xC2..=0xF4 => @await_rest(byte)
    else => emit_code_point(replacement, emit)
  }
}

fn Decoder.await_rest(edit self, first: u8) {
  proved require first is 0xC2..=0xF4

  @missing = if first < 0xE0 { 1 } else if first < 0xF0 { 2 } else { 3 }
  @code = first & (0x3F >> @missing)

  // These rule out overlong forms, surrogates and anything past U+10FFFF.
  @next_low = if first == 0xE0 { 0xA0 } else if first == 0xF0 { 0x90 } else { 0x80 }
  @next_high = if first == 0xED { 0x9F } else if first == 0xF4 { 0x8F } else { 0xBF }
}

// Returns false if the byte isn't part of the code point.
fn Decoder.continue_code_point(edit self, byte: u8, emit: fn([u8])) -> Bool {
  require @missing > 0

  if byte < @next_low or byte > @next_high {
    @flush(emit)
    return false
  }

  @code = (@code <<% 6) | u32(byte & 0x3F)
  @missing -= 1
  @next_low = 0x80
  @next_high = 0xBF
  if @missing == 0 { emit_code_point(@code, emit) }
  true
}

// Returns false if the byte isn't part of the escape.
fn Decoder.continue_escape(edit self, byte: u8, emit: fn([u8])) -> Bool {
  require @escape_size > 0

  if byte == ';' and escaped_code_point(@escape[1..@escape_size]) is some(code) {
    @escape_size = 0
    emit_code_point(code, emit)
    return true
  }

  if @escape_size < max_escape_size and (byte.is_letter() or byte.is_digit() or byte == '#') {
    @escape[@escape_size] = byte
    @escape_size += 1
    return true
  }

  @flush(emit)
  false
}

// The name is what stands between the & and the semicolon.
fn escaped_code_point(name: [u8]) -> u32? {
  number = match name {
    "amp" => 0x26
    "lt" => 0x3C
    "gt" => 0x3E
    "quot" => 0x22
    "apos" => 0x27
    "nbsp" => 0xA0
    ['#', 'x' | 'X', ..] => try name[2..].parse_digits(16)
    ['#', ..] => try name[1..].parse_digits(10)
    else => return none
  }

  if number is 0..=0xD7FF | 0xE000..=0x10FFFF { u32(number) } else { replacement }
}

pub type Treatment = dropped | made_space | kept

// A soft hyphen, a zero-width space and a byte-order mark would make an empty block look full.
pub fn treatment_of(code: u32) -> Treatment {
  match code {
    0xAD | 0x200B | 0xFEFF => :dropped
    0..=0x20 | 0x7F..=0xA0 | 0x1680 | 0x2000..=0x200A => :made_space
    0x2028 | 0x2029 | 0x202F | 0x205F | 0x3000 => :made_space
    else => :kept
  }
}

fn emit_code_point(code: u32, emit: fn([u8])) {
  match treatment_of(code) {
    :dropped => {}
    :made_space => emit(" ")
    :kept => emit_utf8(code, emit)
  }
}

fn emit_utf8(code: u32, emit: fn([u8])) {
  proved require code is 0x21..=0xD7FF | 0xE000..=0x10FFFF

  match code {
    0..=0x7F => emit([u8(code)])
    0x80..=0x7FF => emit([0xC0 | u8(code >> 6), trailing_byte(code)])
    0x800..=0xFFFF => emit([0xE0 | u8(code >> 12), trailing_byte(code >> 6), trailing_byte(code)])
    else => emit([
      0xF0 | u8((code >> 18) & 7),
      trailing_byte(code >> 12),
      trailing_byte(code >> 6),
      trailing_byte(code),
    ])
  }
}

fn trailing_byte(bits: u32) -> u8 { 0x80 | u8(bits & 0x3F) }
