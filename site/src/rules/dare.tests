import ./draft { Draft }
import ./layout { RockPiece, TowerPiece }
import ./levels { layout_of }
import ./volley { volley_of }

// This is written out, so that a change to the format is noticed.
const twin_teeth =
  `{"name":"Twin Teeth","layout":{"towers":[{"distance":96,"height":40,"width":10},`
    + `{"distance":135,"height":24,"width":8}],"rocks":[{"kind":"crag","distance":56,"top":60}],`
    + `"wind":3},"volley":{"direction":12,"puffs":[{"size":67,"strength":65},{"size":100,"strength":99}]}}`

fn altered(was: Str, now: Str) -> Text { codec.base64_url(twin_teeth.replace(was, now)) }

test "a link holds the name, the layout and the volley" {
  dare = Dare.from_code(codec.base64_url(twin_teeth))
  expect dare.contents.name == "Twin Teeth" and dare.contents.volley.direction == 12
  expect dare.contents.layout == Layout {
    towers: [
      TowerPiece { distance: 96, height: 40, width: 10 },
      TowerPiece { distance: 135, height: 24, width: 8 },
    ],
    rocks: [RockPiece { kind: :crag, distance: 56, top: 60 }],
    wind: 3,
  }

  expect dare.code() == codec.base64_url(twin_teeth)
}

test "any name that the editor allows comes through a link as it was" (name: Name) {
  // The test of the editor's names, below, has the blank ones.
  if Draft("id", name, layout_of(:first_hiccup)).name() is none { return }
  volley = volley_of(0, [(93, 100)])
  dare = Dare.of(Contents { name, layout: layout_of(:first_hiccup), volley }) else panic("it wins")
  expect Dare.from_code(dare.code()).contents == dare.contents
}

test "a link that's cut off anywhere can't be read" {
  code = codec.base64_url(twin_teeth)
  for size in 0..code.size { expect Dare.from_code(code[..size]) fails Refusal.unreadable }
}

test "noise can't be read as a link, and nor can a piece of the wrong form" (noise: Text) {
  for code in [noise, codec.base64_url(noise), altered("crag", "moat"), altered(":96", ":96.5")] {
    expect Dare.from_code(code) fails Refusal.unreadable
  }
}

test "a link is refused if its volley earns no star, or only one" {
  code = each(altered(`"wind":3`, `"wind":0`), altered(":135", ":200"))
  expect Dare.from_code(code) fails Refusal.no_win
}

test "a link that breaks a limit is told which" {
  tower = `{"distance":200,"height":10,"width":3},`
  rock = `{"kind":"wall","distance":180,"top":36},`
  cases: List<(List<Text>, Text)> = [
    (
      [altered("Twin Teeth", ""), altered("Twin Teeth", "é".repeat(31))],
      "a name has 1 to 30 characters",
    ),
    ([altered(":96", ":39"), altered(":135", ":201")], "a tower is 20 to 100 m out"),
    ([altered(":40", ":9"), altered(":40", ":81")], "a tower is 5 to 40 m high"),
    ([altered(":8}", ":2}"), altered(":8}", ":23}")], "a tower is 1.5 to 11 m wide"),
    ([altered(":56", ":39"), altered(":56", ":181")], "a rock is 20 to 90 m out"),
    ([altered(":60", ":35"), altered(":60", ":121")], "a rock's top is 18 to 60 m up"),
    ([altered(":3}", ":-9}"), altered(":3}", ":9}")], "the wind is from -8 to 8"),
    ([altered(":12,", ":-16,"), altered(":12,", ":21,")], "the direction is from -15° to 20°"),
    ([altered(":67", ":59"), altered(":100", ":121")], "a puff's size is 6 to 12 m"),
    ([altered(":65", ":0"), altered(":99", ":101")], "a puff's strength is 1 to 100"),
    (
      [
        altered(`"puffs":[`, `"puffs":[` + `{"size":60,"strength":1},`.repeat(2)),
        altered(`"puffs":`, `"puffs":[],"x":`),
      ],
      "there are one to three puffs",
    ),
    ([altered(`"rocks":[`, `"rocks":[` + rock.repeat(4))], "there are at most four rocks"),
    (
      [
        altered(`"towers":[`, `"towers":[` + tower.repeat(2)),
        altered(`"towers":`, `"towers":[],"x":`),
      ],
      "there are one to three towers",
    ),
  ]
  for (codes, limit) in cases {
    for code in codes {
      expect contents_in(code) is none and fault_in(code) == :over_limit(limit)
    }
  }
}

// The link with each of its numbers in turn changed to this one, and then with each of its lists
// made this long. So a field that's added later is tried too.
fn variations(number: Int, length: Int) -> List<Text> {
  var links = List<Text>()
  for at, byte in twin_teeth.bytes {
    (before, after) = (twin_teeth.bytes[..at + 1], twin_teeth.bytes[at + 1..])
    if byte == ':' and after[0].is_digit() {
      digits = after.find_where(it => not it.is_digit()) else panic("a link ends with a brace")
      links.push(concat([before, "{number}", after[digits..]]).utf8_lossy())
    } else if byte == '[' {
      items = List.filled(length, "{after.cut('}').0.utf8_lossy()}}").join(",")
      links.push(concat([before, items, "]", after.cut(']').1 else []]).utf8_lossy())
    }
  }

  links
}

test "a whole link is never called unreadable, whatever its numbers and lengths" (number: Int) {
  links = variations(number, number.floor_mod(6))
  expect links.size == 17
  for code in links.map(link => codec.base64_url(link)) {
    expect contents_in(code) is not none or fault_in(code) is :over_limit(_)
  }
}

test "a link's name is refused if the editor would refuse it" (picks: List<u8>) {
  characters: List<Text> = [" ", "\t", "\n", "\u{a0}", "\u{3000}", "\u{feff}", "a"]
  name = picks.map(pick => characters[Int(pick) % characters.size]).join("")
  if Draft("id", name, layout_of(:first_hiccup)).name() is not none { return }
  expect Dare.from_code(altered(`"Twin Teeth"`, json.quote(name))) fails Refusal.over_limit(
    "a name has 1 to 30 characters"
  )
}
