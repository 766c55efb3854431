import test_tabs { BrowserTab, css, open_tab, wait }
import ./helpers {
  all_saved, delete_course, dials, fire_in_editor, gift, has_tries, heading, in_workshop, link_to,
  listed, make_my_course, open_game, open_with_courses, puff_and_skip, set_volley, start_course,
  twin_teeth_picture, win_twin_teeth, workshop_key,
}

with test_tabs

const twin_teeth =
  `{"name":"Twin Teeth","layout":{"towers":[{"distance":96,"height":40,"width":10},`
    + `{"distance":135,"height":24,"width":8}],"rocks":[{"kind":"crag","distance":56,"top":60}],`
    + `"wind":3},"volley":{"direction":12,"puffs":[{"size":67,"strength":65},{"size":100,"strength":99}]}}`

// Shares from the win's banner, and gives the link without its site.
fn shared_link(tab: BrowserTab) -> Text {
  tab.click(css(".victory button", text: "Share"))
  shown = tab.value("Link")
  expect shown.starts_with("http")
    and tab.copied() == shown
    and tab.is_visible("The link is copied.")
  tab.click("Close")
  "/#{shown.cut('#').1 else ""}"
}

fn open_as_friend(address: Str) -> BrowserTab {
  tab = open_tab(address, browser: "friend")
  tab.set_frame_rate(4)
  tab
}

test "a link gives a friend the course and a hint, once, and a reload doesn't bring it back" {
  set_time_limit(300s)
  maker = open_game()
  win_twin_teeth(maker)
  address = shared_link(maker)
  expect address == link_to(twin_teeth)

  tab = open_as_friend(address)
  expect heading(tab) == "Twin Teeth" and tab.name_of(css("canvas")) == twin_teeth_picture
  expect listed(tab) == [("Twin Teeth", 0)] and dials(tab) == ["5°", "8.4 m", "60"]
  expect has_tries(tab, 0)
  expect tab.is_disabled("Best") and tab.is_disabled("Share")
  tab.reload()
  tab.click("Hint")
  expect dials(tab) == ["12°", "6.7 m", "65", "10.0 m", "50"] and tab.is_visible(css(".hint"))
  puff_and_skip(tab)
  tab.click("Level 3")
  tab.visit(address)
  expect heading(tab) == "Twin Teeth"
    and listed(tab) == [("Twin Teeth", 1)]
    and tab.is_disabled("Share")
  delete_course(tab, "Twin Teeth")
  tab.reload()
  expect listed(tab) == [] and tab.address() == "/"
}

test "a course arrives with just its name, whatever is in it" {
  set_time_limit(120s)
  name = `<b>Zoë & "Al" #1?</b>`
  maker = start_course()
  maker.type("Name", name)
  maker.click("Done")
  set_volley(maker, 0, [(93, 100)])
  puff_and_skip(maker)
  tab = open_as_friend(shared_link(maker))
  expect heading(tab) == name and listed(tab) == [(Text(name), 0)]
}

test "a link's name keeps the spaces at its ends, even through a Done that changes nothing" {
  tab = open_as_friend(link_to(gift.replace("Gift", " Gift ")))
  saved = tab.stored(:local, workshop_key) else panic("the link was taken")
  expect saved.contains(`"name":" Gift "`)
  in_workshop(tab, "Edit Gift")
  tab.click("Done")
  expect tab.stored(:local, workshop_key) == saved
}

test "the maker's own link opens the course unchanged, until its layout is different" {
  set_time_limit(300s)
  tab = open_game()
  win_twin_teeth(tab)
  tab.visit(link_to(twin_teeth.replace("Twin", "Other")))
  expect listed(tab) == [("Twin Teeth", 3)] and tab.is_disabled("Hint")
  in_workshop(tab, "Edit Twin Teeth")
  tab.type("Name", "Still")
  tab.type("wind", "0")
  tab.click("Done")
  tab.visit(link_to(twin_teeth))
  expect listed(tab) == [("Still", 0), ("Twin Teeth", 0)]
  in_workshop(tab, "Edit Twin Teeth")
  expect tab.value("wind") == "3"
  tab.click("Cancel")
  in_workshop(tab, "Copy “Twin Teeth”")
  tab.click("Done")
  expect tab.is_disabled("Hint")
}

test "a bad link is refused with its reason, and the page opens as it would have" {
  set_time_limit(120s)
  whole = link_to(twin_teeth)
  far_tower = `"width":8},{"distance":201,"height":24,"width":8}`
  cases = [
    (Text(whole[..whole.size / 2]), "It can't be read"),
    (Text("/#course=%E0%A4%"), "It can't be read"),
    (link_to(twin_teeth.replace(`"wind":3`, `"wind":0`)), "Its volley doesn't win its course."),
    (link_to(twin_teeth.replace(`"width":8}`, far_tower)), "a tower is 20 to 100 m out."),
  ]
  first = open_with_courses(["Mine"])
  in_workshop(first, "Play Mine")
  before = all_saved(first)
  for (address, reason) in cases {
    tab = open_tab(address)
    expect tab.has_text(css(".toast"), reason)
      and heading(tab) == "Mine"
      and all_saved(tab) == before
    tab.close()
  }
}

test "a link with a blank or overlong name, or a dial out of range, is refused for that limit" {
  set_time_limit(120s)
  (address, reason) = each(
    (link_to(gift.replace("Gift", "   ")), "a name has 1 to 30 characters."),
    (link_to(gift.replace("Gift", "s".repeat(30) + " ")), "a name has 1 to 30 characters."),
    (
      link_to(gift.replace("92}", "92}" + `,{"size":60,"strength":1}`.repeat(3))),
      "there are one to three puffs.",
    ),
    (link_to(gift.replace(":5,", ":21,")), "the direction is from -15° to 20°."),
    (Text(link_to(gift)[.."/#course=".size + 100]), "It can't be read"),
  )
  tab = open_as_friend(address)
  expect tab.has_text(css(".toast"), reason) and listed(tab) == []
  tab.visit(link_to(gift))
  expect listed(tab) == [("Gift", 0)]
}

test "a full workshop refuses a true link, until a course is deleted" {
  set_time_limit(120s)
  tab = open_with_courses(List.filled_by(20, i => "Course {i}"))
  before = all_saved(tab)
  tab.visit(link_to(twin_teeth))
  expect tab.has_text(css(".toast"), "The workshop is full") and all_saved(tab) == before
  expect heading(tab) == "1. First Hiccup"
  delete_course(tab, "Course 0")
  tab.visit(link_to(twin_teeth))
  expect heading(tab) == "Twin Teeth" and listed(tab).size == 20
}

test "a link that's pasted in while editing drops the changes, and one that's refused doesn't" {
  tab = start_course()
  tab.visit("/#course=x")
  expect tab.is_visible("Done")
  tab.visit(link_to(twin_teeth))
  expect heading(tab) == "Twin Teeth" and listed(tab) == [("Twin Teeth", 0)]
}

test "a link to the layout that's being edited drops the editor's name, volleys and dials" {
  set_time_limit(120s)
  tab = make_my_course()
  in_workshop(tab, "Edit My course")
  tab.type("Name", "Fangs")
  expect fire_in_editor(tab, 5, [(86, 92)]) == 3
  tab.visit(link_to(gift))
  expect heading(tab) == "My course" and dials(tab) == ["5°", "8.4 m", "60"]
  expect listed(tab) == [("My course", 0)] and has_tries(tab, 0) and tab.is_disabled("Hint")
  in_workshop(tab, "Edit My course")
  tab.click("Done")
  expect listed(tab) == [("My course", 0)] and has_tries(tab, 0)
}

test "a friend who wins a course can pass it on, after its banner has gone" {
  tab = open_as_friend(link_to(twin_teeth))
  set_volley(tab, 12, [(67, 65), (100, 99)])
  puff_and_skip(tab)
  tab.click("Hint")
  tab.click("Share")
  expect tab.value("Link").ends_with(link_to(twin_teeth))
}

test "the reason for a refusal is still there when a tab in the background is looked at" {
  tab = open_as_friend("/#course=x")
  tab.hide()
  wait(10m)
  tab.show()
  expect tab.has_text(css(".toast"), "It can't be read")
}
