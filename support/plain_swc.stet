// The plain version of reading SWC, for the tests. It shares no code with the reader that it
// checks.
import vectors { vec3 }
import ../swc { SwcError }
import ../tree { Node }

// Returns the nodes in the order of their lines. A # starts a comment.
pub fn parse(text: Str) -> List<Node> fails SwcError {
  var nodes = List<Node>()
  body = text.trim_prefix("\u{feff}").replace("\r\n", "\n").replace("\r", "\n")
  for index, line in body.lines() {
    (content, _) = line.cut('#')
    if content.is_blank() { continue }
    node = parse_node(content) else fail SwcError { line: index + 1 }
    nodes.push(node)
  }

  nodes
}

// Matching doesn't use the type, the radius or any further columns, so they may hold anything.
fn parse_node(line: Str) -> Node? {
  [id_text, _, x, y, z, _, parent_text, ..] = line.words().list() else return none
  id = try parse_id(id_text)
  parent = try parse_id(parent_text)

  // A negative parent marks a root, so a node with a negative id would lose its children.
  if id < 0 { return none }

  position = vec3(try x.to_float(), try y.to_float(), try z.to_float())
  Node { id, position, parent: if parent < 0 { none } else { parent } }
}

// Some tools write 12 as 12.000 or 1.2e+01. Reading that as a float would round a long identifier.
fn parse_id(text: Str) -> Int? {
  written_out = try without_exponent(text.lower_ascii())
  (whole, fraction) = written_out.cut('.')
  if fraction is some(digits) and digits.bytes.any(digit => digit != '0') { return none }
  whole.to_int()
}

// Moves the point by the exponent. No test has a thousand digits, so that's as far as it need go.
fn without_exponent(text: Str) -> Text? {
  (number, exponent) = text.cut('e')
  places = (try (exponent else return text).to_float()).to_int_clamped(-1_000, 1_000)
  if not (exponent else "").bytes.all(byte => byte is '0'..='9' | '+' | '-') { return none }

  sign = number.first_bytes(Int(number.get(0) is some('+' | '-')))
  (whole, fraction) = number[sign.size..].cut('.')
  digits = whole + (fraction else "")
  if digits.is_empty() or not digits.bytes.all(byte => byte.is_digit()) { return none }

  padded = "0".repeat(1_001) + digits + "0".repeat(1_001)
  point = 1_001 + whole.size + places
  "{sign}{padded[..point]}.{padded[point..]}"
}
