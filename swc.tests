import sim
import ./support/plain_swc

test "comments, blank lines, tabs, CR LF and further columns are accepted" {
  text = "\u{feff}# by hand\r\n\r\n 7 1 0 -1.5 2e1 0.5 -1 # soma\r\n3\t0\t1\t2\t3\tNA\t7\t99\r\n"
  expect parse(text) == [
    Node { id: 7, position: vec3(0.0, -1.5, 20.0) },
    Node { id: 3, position: vec3(1.0, 2.0, 3.0), parent: 7 },
  ]
}

test "a line that ends with a lone CR doesn't swallow the ones after it" {
  nodes = parse("1 0 0 0 0 1 -1\n2 0 5 0 0 1 1\r3 0 9 0 0 1 2\r# a tip\r4 0 9 9 0 1 3\r")
  expect nodes.map(node => node.id) == [1, 2, 3, 4]
}

test "an identifier is kept exactly, even if it's too long for a float" {
  nodes = parse("720575940621039145.000 0 0 0 0 1 -1.0\n0 0 1 0 0 1 720575940621039145")
  expect nodes.map(node => node.id) == [720_575_940_621_039_145, 0]
  expect nodes[0].parent is none and nodes[1].parent == 720_575_940_621_039_145
}

test "a bad line is refused by its number" {
  bad = each(
    "2 0 0 0 0 1",
    "2 0 0 x 0 1 1",
    "2 0 0 nan 0 1 1",
    "2 0 0 1e999 0 1 1",
    "2.5 0 0 0 0 1 1",
    "-2 0 0 0 0 1 1",
    "2 0 0 0 0 1 99999999999999999999",
  )

  expect parse("# neuron\n1 0 0 0 0 1 -1\n{bad}\n") fails SwcError { line: 3 }
}

test "a file that's cut short inside its last number is read with the digits that are left" {
  whole = "250 0 0 0 0 1 -1\n2504 0 5 0 0 1 250\n2505 0 9 0 0 1 2504\n"
  expect parse(whole)[2].parent == 2504 and parse(whole.trim_suffix("4\n"))[2].parent == 250
}

fn outcome(read: fn() -> List<Node> fails SwcError) -> Text {
  nodes = read() catch e { return "{e}" }
  described = nodes.map(node => {
    at = node.position
    "{node.id} {at.x.bits()} {at.y.bits()} {at.z.bits()} {node.parent else -1}"
  })

  described.join(", ")
}

// The last lines of a text are always read the slow way, so this adds some.
fn agrees(lines: Str) -> Bool {
  ["", "\n#" + " ".repeat(80)].all(ending => {
    text = "{lines}{ending}"
    outcome(() => parse(text)) == outcome(() => plain_swc.parse(text))
  })
}

const odd_columns: List<Text> = [
  "",
  "-",
  ".",
  "-1",
  "+7",
  "-0",
  "-0.0",
  "5.",
  ".5",
  "-.5",
  "1e3",
  "1.5e-2",
  "1.50E+1",
  "-1e0",
  "-0e0",
  ".5e1",
  "e5",
  ".e5",
  "1e",
  "0e+",
  "1e1e1",
  "1e1.0",
  "1e+-1",
  "+-1e1",
  "1.2.3e5",
  "0e99999999999999999999",
  "1e9223372036854775807",
  "0.1e-9223372036854775808",
  "9.223372036854775807e18",
  "9.223372036854775808e18",
  "-9.223372036854775808e18",
  "1e19",
  "1.2.3",
  "1-2",
  "--1.0",
  "12.000",
  "1,5",
  "0x1f",
  "4#",
  "#",
  "1\u{b}2",
  "1\u{c}2",
  "é",
  "9:",
  "/9",
  "9223372036854775807",
  "9223372036854775808",
]

test "an odd column is read as the plain version reads it, wherever it is" {
  var columns: List<Text> = ["12", "3", "-1.25", "20.5", "300.125", "0.5", "11", "99"]
  columns[each(0..8)] = odd_columns[each(0..odd_columns.size)]
  expect agrees("1 1 0.0 0.0 0.0 1 -1\n" + columns.join(" "))
}

test "a line of any width is read as the plain version reads it" {
  expect agrees(" ".repeat(each(30..55)) + "2 3 1.5 2.5 3.5 0.5 1234")
}

test "byte order marks and blank lines are read as the plain version reads them" {
  start = "\u{feff}".repeat(each(0..4)) + each("", "\n", "\u{a0}\r\n", "\r")
  expect agrees(start) and agrees("{start}2 3 1.5 2.5 3.5 0.5 1\nbad")
}

fn any_digits(max_count: Int) -> Text {
  List.filled_by(1 + Sim.below(max_count), _ => "{Sim.below(10)}").join("")
}

fn any_decimal() -> Text { "{sim.one_of(["", "-"])}{any_digits(9)}.{any_digits(10)}" }

test "generated files are read as the plain version reads them, to the bit" (size: u8) {
  var text = ""
  for _ in 0..size % 8 {
    var columns: List<Text> = [
      any_digits(10),
      "3",
      any_decimal(),
      any_decimal(),
      any_decimal(),
      "1",
      any_digits(10),
    ]
    if Sim.below(8) == 7 { columns[Sim.below(7)] = sim.one_of(odd_columns) }
    text.add(
      columns.join(sim.one_of([" ", "\t", "  "]))
        + sim.one_of(["\n", "\r\n", " \n\n", "\r", "\r\r\n"])
    )
  }

  expect agrees(text)
}

test "every node that's written is read back, and a bad line is named, however lines end" (
  ids: List<u32>,
) {
  var text = "", nodes = List<Node>(), line_count = 0
  for id in ids {
    node = Node { id, position: vec3(F64(id) / 8.0, -1.5, 2.0), parent: Size.of(Sim.below(9) - 1) }
    nodes.push(node)

    columns = "{id} 3 {node.position.x} -1.5 2 0.25 {node.parent else -1}"
    note = sim.one_of(["", "", " ", " 7 7", " # 9 0 0 0 0 1 -1"])
    for line in List.filled(Sim.below(2), sim.one_of([" ", "# a note"])) + ["{columns}{note}"] {
      text.add(line + sim.one_of(["\n", "\r\n", "\r"]))
      line_count += 1
    }
  }

  expect parse(text) == nodes
  expect parse("{text}bad") fails SwcError(e) and e.line == line_count + 1
}

// Writes some digits with any zeros around them, the point anywhere, and an exponent to make up.
fn any_spelling(digits: Str) -> Text {
  trailing = "0".repeat(Sim.below(25))
  padded = "0".repeat(Sim.below(3)) + digits + trailing
  point = Sim.below(padded.size + 1)
  exponent = padded.size - point - trailing.size

  mark = if point < padded.size { "." } else { sim.one_of(["", "."]) }
  sign = if exponent < 0 { "-" } else { sim.one_of(["", "+"]) }
  "{padded[..point]}{mark}{padded[point..]}{sim.one_of(["e", "E"])}{sign}"
    + exponent.abs().zero_pad(Sim.below(4))
}

test "a whole number is read exactly, however it's written with an exponent" (number: u64) {
  id = Int(number >> (1 + Sim.below(63)))
  sign = sim.one_of(["", "+"])
  nodes = parse("{sign}{any_spelling("{id}")} 0 0 0 0 1 {any_spelling("{id / 7}")}")
  expect nodes.map(node => (node.id, node.parent else -1)) == [(id, id / 7)]
  expect parse("1 0 0 0 0 1 -{any_spelling("{id / 7 + 1}")}")[0].parent is none

  // These are a little over a whole number, and over the largest.
  for bad in [
    "{id}1e-1",
    "{id}.{"0".repeat(Sim.below(30))}1e0",
    any_spelling("{u64(id) + (1 << 63)}"),
  ] {
    expect parse("{bad} 0 0 0 0 1 -1") fails SwcError { line: 1 }
    expect parse("1 0 0 0 0 1 {bad}") fails SwcError { line: 1 }
  }
}

test "usual lines don't need the slow way" {
  lines = "12 3 -130.335 40.161 120.411 0.25 11\r\n13\t3\t-130\t4e1\t120.5\t0.25\t12\n"
  var nodes = List<Node>()
  expect parse_usual_lines(lines + " ".repeat(80), 0, edit nodes) == lines.size
  expect nodes == plain_swc.parse(lines)
}
