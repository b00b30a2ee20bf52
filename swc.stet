// Reads SWC, the text format that most tracing tools write.
import masks
import vectors { vec3 }
import ./tree { Node }

// Lines are counted from 1.
pub data SwcError { line: Int }

SwcError is Shown {
  fn text(self) -> Text {
    "line {@line} isn't of the form: id type x y z radius parent"
  }
}

// Returns the nodes in the order of their lines, which end with LF, CR LF or CR. A # starts a
// comment.
pub fn parse(text: Str) -> List<Node> fails SwcError {
  claim never panics
  claim terminates

  // A file that has been converted twice can have two byte order marks.
  body = text.trim_prefix("\u{feff}").trim_prefix("\u{feff}")
  var nodes = List<Node>(), at: Size = 0, line = 1
  nodes.reserve_exact(min(body.count("\n"), body.size / shortest_line.size) + 1)
  loop {
    invariant at <= body.size and body.is_boundary(at) and 1 <= line <= 2 * at + 1
    decreases body.size - at

    read_before = nodes.size
    at = parse_usual_lines(body, at, edit nodes)
    line += nodes.size - read_before
    if at == body.size { return nodes }

    // Anything else is read the slow way, which alone decides what's refused.
    end = at + (body[at..].find_in(line_ends) else body.size - at)
    (content, _) = body[at..end].cut('#')
    if not content.is_blank() { nodes.push(parse_node(content) else fail SwcError { line }) }
    at = if end == body.size { end } else { next_line(body, end) }
    line += 1
  }
}

const line_ends = ascii_set("\n\r")

// Returns where the next line starts, given where this one ends.
inline fn next_line(text: [u8], end: Size) -> Size {
  require end < text.size

  if text[end] == '\r' and text.get(end + 1) == '\n' { end + 2 } else { end + 1 }
}

const shortest_line = "1 0 0 0 0 1 2\n"

// A usual line ends within this many bytes.
const window_size = 64

// Digits are loaded in eights, which may run past the end of the window.
const margin = 16

// Reads lines from `start` for as long as they're usual ones, and returns where it stopped. A usual
// line has seven or more columns, no comment, and decimals in the columns that matter.
simd fn parse_usual_lines(text: [u8], start: Size, edit nodes: List<Node>) -> Size {
  require start <= text.size

  claim start <= result <= text.size
  claim result == start or text[result - 1] is '\n' | '\r'
  claim 0 <= nodes.size - old nodes.size <= result - start

  var at = start
  while at + window_size + margin <= text.size {
    window = text[at..at + window_size + margin]
    size = masks.first_set_bit(
      masks.bitmask_x64(k => (window[k] == '\n') | (window[k] == '\r') | (window[k] == '#'))
    )
    if size == window_size or window[size] is not '\n' | '\r' { break }

    blanks = masks.bitmask_x64(k => (window[k] == ' ') | (window[k] == '\t') | (window[k] == 12))
    filled = ~blanks & ((u64(1) << size) - 1)
    var columns = Columns {
      window,
      starts: filled & ~(filled <<% 1),
      ends: ~filled & (filled <<% 1),
      others: ~masks.bitmask_x64(k => window[k] -% '0' < 10),
    }

    id = columns.next_int() else break
    columns.skip()
    x = columns.next_float() else break
    y = columns.next_float() else break
    z = columns.next_float() else break
    columns.skip()
    parent = columns.next_int() else break

    nodes.push(Node { id, position: vec3(x, y, z), parent })
    at = next_line(text, at + size)
  }

  at
}

// The columns of a line that have yet to be read. Each mask has a bit for each byte.
type Columns {
  window: [u8],
  starts: u64,
  ends: u64,    // the byte after each column
  others: u64,  // the bytes that aren't digits
} where window.size == window_size + margin

inline fn Columns.skip(edit self) {
  (@starts, @ends) = (masks.clear_first_set_bit(@starts), masks.clear_first_set_bit(@ends))
}

// Returns where the next column starts and ends, or none if the line has no more.
inline fn Columns.next(edit self) -> (Int, Int)? {
  (start, end) = (masks.first_set_bit(@starts), masks.first_set_bit(@ends))
  @skip()
  if start < end < window_size { (start, end) } else { none }
}

// Returns where the digits that begin at `start` end.
inline fn Columns.digits_end(self, start: Int) -> Int {
  start + masks.first_set_bit(@others >> start)
}

// Reads a column that has nothing but digits.
inline fn Columns.next_int(edit self) -> Int? {
  (start, end) = try @next()
  if @digits_end(start) != end { return none }
  if end - start > 8 { return @window[start..end].to_int() }
  digits_value(@window, start, end - start)
}

const powers_of_ten = [1, 10, 100, 1_000, 10_000, 100_000, 1_000_000, 10_000_000, 100_000_000]

inline fn Columns.next_float(edit self) -> F64? {
  (start, end) = try @next()
  sign_size = Int(@window[start] == '-')
  point = @digits_end(start + sign_size)
  (whole_size, places) = (point - start - sign_size, end - point - 1)
  if not (1 <= whole_size <= 7
      and 1 <= places <= 8
      and @window[point] == '.'
      and @digits_end(point + 1) == end) {
    return @window[start..end].to_float()
  }

  // An F64 holds 15 digits exactly, so this rounds just once, as to_float does.
  scale = powers_of_ten[places]
  digits = digits_value(@window, start + sign_size, whole_size) * scale
    + digits_value(@window, point + 1, places)
  F64(digits) / F64(scale * (1 - 2 * sign_size))
}

// Adds up to eight digits at once: first in pairs, then in fours, and then all together.
inline fn digits_value(bytes: [u8], start: Int, count: Int) -> Int {
  require 1 <= count <= 8

  ones = (bytes.load_le64(start) & 0x0f0f_0f0f_0f0f_0f0f) <<% (64 - 8 * count)
  pairs = ((ones *% (1 + (10 << 8))) >> 8) & 0x00ff_00ff_00ff_00ff
  fours = ((pairs *% (1 + (100 << 16))) >> 16) & 0x0000_ffff_0000_ffff
  Int((fours *% (1 + (10_000 << 32))) >> 32)
}

// Matching doesn't use the type, the radius or any further columns, so they may hold anything.
fn parse_node(line: Str) -> Node? {
  var words = line.words()
  id = try parse_id(try words.next())
  _ = try words.next()
  x = try (try words.next()).to_float()
  y = try (try words.next()).to_float()
  z = try (try words.next()).to_float()
  _ = try words.next()
  parent = try parse_id(try words.next())

  // A negative parent marks a root, so a node with a negative id would lose its children.
  if id < 0 { return none }

  Node { id, position: vec3(x, y, z), parent: if parent < 0 { none } else { parent } }
}

// Some tools write 12 as 12.000 or 1.2e+01. Reading that as a float would round a long identifier.
fn parse_id(text: Str) -> Int? {
  (number, exponent) = text.cut_in(exponent_marks)
  if exponent is some(power) { return parse_scaled(number, power) }

  (whole, fraction) = text.cut('.')
  if fraction is some(digits) and digits.bytes.any(digit => digit != '0') { return none }
  whole.to_int()
}

const exponent_marks = ascii_set("eE")

// Returns the number times ten to the exponent, or none if that isn't whole or is too large.
fn parse_scaled(number: Str, exponent: Str) -> Int? {
  (sign, unsigned) = cut_sign(number)
  (whole, fraction) = unsigned.cut('.')
  digits = whole + (fraction else "")
  if not (are_digits(digits) and are_digits(cut_sign(exponent).1)) { return none }

  // Without the zeros at its end, a number that's whole needs no division.
  significant = digits.trim_end_chars("0")
  if significant.is_empty() { return 0 }
  zeros = try (try exponent.to_int()).checked_add(whole.size - significant.size)
  (try (sign + significant).to_int()).checked_mul(try 10.checked_pow(zeros))
}

fn cut_sign(text: Str) -> (Str, Str) {
  if text.strip_prefix("-") is some(rest) { return ("-", rest) }
  ("", text.strip_prefix("+") else text)
}

fn are_digits(text: Str) -> Bool {
  not text.is_empty() and text.bytes.all(byte => byte.is_digit())
}
