import json

test "a typed name loses the spaces at its ends, and keeps those inside it" {
  expect typed_name(" \u{3000}Twin  Teeth\t") == "Twin  Teeth"
  expect typed_name(" \u{a0}") is none
}

test "a saved name may be blank, or have spaces at its ends" {
  expect Name.of("  ") is some(blank) and is_blank(blank)
  expect Name.of(" Gift ") is some(padded) and padded == " Gift " and not is_blank(padded)
}

test "a blank name's limit is worded as Name's own is" {
  _ = json.decode<Name>(`""`) catch e {
    expect "{e.reason}" == name_limit
    return
  }

  panic("an empty name was read")
}
