import ./build { function, inlined, moved, statement }
import ./image { Image }
import ./instruction { Instruction }
import ./scopes { index_scopes }
import ./session { Session }

fn load(image: Image) -> Program {
  (tree, spans) = index_scopes(image.scopes)
  Program(tree, spans, image.markers, image.code.size)
}

fn sample() -> Image {
  Image {
    code: [:nop, :nop, :nop, :nop, :halt, :ret],
    scopes: [
      function("main", [(0, 5)]),
      inlined("outer", [(1, 3)], into: 0, line: 2),
      inlined("inner", [(2, 3)], into: 1, line: 11),
      function("bare", [(5, 6)]),
    ],
    markers: [
      statement(4, 3),
      statement(1, 2, scope: 0),
      statement(2, 20),
      statement(1, 10),
      moved(0, 3),
    ],
  }
}

fn frames_at(address: Address) -> List<Text> {
  program = load(sample())
  var frames = List<Frame>()
  program.add_frames(program.layout.place_of(address), edit frames)
  frames.map(frame => "{frame}")
}

test "markers are sorted, and those at one address keep their order" {
  program = load(sample())
  expect program.statements.map(each => each.line) == [2, 10, 20, 3]
  expect [1, 2, 4].map(at => program.first_statement(u32(at))) == [0, 2, 3]
}

test "an address may have any number of statements" (counts: List<u8>) {
  var markers = List<Marker>(), firsts = List<(Address, Size)>()
  for address, count in counts {
    if count % 6 > 0 { firsts.push((u32(address), markers.size)) }
    markers.grow_by(count % 6, statement(u32(address), 1))
  }

  code = List.filled(counts.size + 1, Instruction.halt)
  program = load(Image { code, scopes: [function("main", [(0, u32(code.size))])], markers })
  for (address, index) in firsts { expect program.first_statement(address) == index }
}

test "each inlined call has a frame, at the line where it makes the next call" {
  expect frames_at(2)
    == ["inner at inner.c:20 (inlined)", "outer at outer.c:11 (inlined)", "main at main.c:2"]
}

test "code takes its line from the latest marker of its own scope" {
  expect frames_at(0) == ["main at main.c:3"]
  expect frames_at(3) == ["main at main.c:2"]
  expect frames_at(5) == ["bare in bare.c"]
}

test "code that leads outside itself is refused" {
  expect Session(Image { code: [], scopes: [], markers: [] }) fails :entry_outside_code
  expect Session(Image { ..sample(), entry: 6 }) fails :entry_outside_code
  expect Session(Image { ..sample(), code: [:call(0)] }) fails :runs_past_end
  expect Session(Image { ..sample(), code: [:nop, :jump(2)] }) fails :target_outside_code(1)
}

test "a marker has to be in the code, and in its own function" {
  expect load(Image { ..sample(), markers: [statement(6, 1)] }) fails :marker_outside_code(0)

  stray = statement(0, 1, scope: each(u32(3), u32(4)))
  expect load(Image { ..sample(), markers: [stray] }) fails :marker_outside_function(0)
}
