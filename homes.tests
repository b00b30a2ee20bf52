import vectors { vec3 }
import ./support/handmade { rail, shape, short_rail }
import ./support/synthetic { cut_out, grow, vary }

fn example(cell_type: Str, take known: Shape) -> Example { Example { cell_type, shape: known } }

fn ranking(homes: [Home]) -> List<Text> { homes.map(home => "{home.cell_type} {home.example}") }

test "a fragment from another animal finds its type among neurons that overlap" {
  types = List.filled_by(4, seed => grow(seed, vec3(0.0, F64(seed) * 3.0, 0.0), 300))
  examples = List.filled_by(4, at => example("type{at}", shape(types[at])))
  for at, nodes in types {
    fragment = shape(cut_out(vary(nodes, at, 1.5), at, 5, 0.06))
    expect fragment.tree.nodes.size < 200
    expect find_homes(fragment, examples)[0].cell_type == "type{at}"
  }
}

test "a large home that fits beats a small one that nearly does" {
  homes = find_homes(short_rail(0.0), [
    example("small", short_rail(1.0)),
    example("large", rail(0.0, 900.0)),
  ])
  expect ranking(homes) == ["large 1", "small 0"] and homes[0].score == 1.0
}

test "each type is listed once, by its best example, and ties keep their order" {
  examples = [
    example("a", short_rail(5.0)),
    example("c", short_rail(2.0)),
    example("b", short_rail(2.0)),
    example("a", short_rail(1.0)),
    example("far", short_rail(7.0)),
    example("b", short_rail(2.0)),
  ]

  expect ranking(find_homes(short_rail(0.0), examples)) == ["a 3", "c 1", "b 2"]
  expect ranking(find_homes(short_rail(0.0), examples, 0.95)) == ["a 3"]
  expect ranking(find_homes(short_rail(7.0), examples, 1.0)) == ["far 4"]
}

test "a fragment may have no home, and mixed settings are refused" {
  expect find_homes(short_rail(0.0), []).is_empty()
  expect find_homes(short_rail(0.0), [example("a", short_rail(50.0))]).is_empty()

  other = Shape(short_rail(0.0).tree, Settings { spacing: 2.0 })
  expect find_homes(short_rail(0.0), [example("a", other)]) fails MixedSettings {}
}

type Rails = List<u8> where it.size <= 40

test "homes are what scoring every example would give" (rails: Rails, least: u8) {
  examples = rails.map(code => example("type{code / 64}", short_rail(F64(code % 12))))
  min_score = F64(least % 11) / 10.0

  var expected = List<Home>()
  ranked = List.filled_by(examples.size, at => Home {
    cell_type: examples[at].cell_type,
    example: at,
    score: score(short_rail(0.0), examples[at].shape),
  })

  for home in ranked.sorted_by(home => -home.score) {
    if home.score >= min_score and expected.all(kept => kept.cell_type != home.cell_type) {
      expected.push(home)
    }
  }

  expect find_homes(short_rail(0.0), examples, min_score) == expected
}
