import ./levels { layout_of }

fn new_draft() -> Draft { Draft("id", "My course", layout_of(:first_hiccup)) }

type Step = tower | rock(RockKind) | remove | choose(u8) | move(distance: i16, height: i16)

test "any steps keep a draft within the limits, and change only the chosen piece" (
  steps: List<Step>,
) {
  var draft = new_draft()
  for step in steps {
    before = draft
    match step {
      :tower => draft.add_tower()
      :rock(kind) => draft.add_rock(kind)
      :remove => draft.remove_chosen()
      :choose(n) => draft.choose(draft.pieces()[Int(n) % draft.pieces().size])
      :move(distance, height) => draft.move_to(Spot { distance, height })
    }

    if step == :remove { continue }
    for piece in before.pieces() {
      expect (step is :move(_, _) and piece == before.chosen)
        or draft.spot_of(piece) == before.spot_of(piece)
    }
  }
}

test "a piece stops at its limits, which for a rock aren't a tower's" {
  var draft = new_draft()
  for (low, high) in [((40, 10), (200, 80)), ((40, 36), (180, 120))] {
    for (wanted, expected) in [(-999, low), (999, high)] {
      draft.move_to(Spot { distance: wanted, height: wanted })
      expect draft.spot_of(draft.chosen) == Spot { distance: expected.0, height: expected.1 }
    }

    draft.add_rock(:isle)
  }
}

test "there are one to three towers and up to four rocks, each added in a place of its own" {
  var draft = new_draft()
  draft.remove_chosen()
  for _ in 0..5 {
    draft.add_tower()
    draft.add_rock(:wall)
  }

  expect draft.layout.towers.size == 3 and draft.layout.rocks.size == 4
  expect Set.of(draft.pieces().map(piece => draft.spot_of(piece).distance)).size == 7
}

test "a name has 1 to 30 characters, however many bytes they take" {
  var draft = new_draft()
  for (typed, is_name) in [
    (" ".repeat(2), false),
    ("🐉".repeat(30), true),
    ("a".repeat(31), false),
  ] {
    draft.typed_name = typed
    expect (draft.name() is not none) == is_name
  }
}

test "a press takes the piece that's in front, or the nearest within reach, or none" {
  var draft = new_draft()
  for kind in [RockKind.wall, :crag] {
    draft.add_rock(kind)
    draft.move_to(Spot { distance: 96, height: 60 })
  }

  // The tower's side is at 50 m. A meter up, the wall's is at 54.45 m and the crag's at 57.7 m.
  cases: List<(F64, Piece?)> = [
    (48.0, :tower(0)), (50.4, :tower(0)), (53.0, :rock(1)), (58.5, :rock(1)), (59.0, none),
  ]
  for (x, expected) in cases { expect draft.piece_at(Point { x, y: 1.0 }, 1.0) == expected }
  draft.choose(:rock(0))
  expect draft.piece_at(Point { x: 53.0, y: 1.0 }, 1.0) == :rock(0)
}
