// Making a link to the open course, and opening one that a friend has sent.
import browser
import icons { Icon }
import router
import widgets/dialog
import widgets/toasts
import ./game
import ./navigation
import ./rules/dare { Dare, Refusal }
import ./rules/workshop { Full, max_courses }
import ./saves

// A link's course follows this, in the part of its address that no server is sent.
const marker = "course="

// The link that's on show.
var link: Text? = none
var copy_status = ""

live dare: Dare? = if game.place is :course(id) { saves.workshop.find(id)?.dare() } else { none }

action share() {
  restart if running

  code = (@dare else return).code()
  address = "{window.origin}{window.location.pathname}#{marker}{code}"
  @link = address
  @copy_status = ""
  @copy_status = if await Clipboard.write(address) {
    "The link is copied."
  } else {
    "This browser wouldn't copy the link, so select it and copy it yourself."
  }
}

pub view ShareButton(...button) {
  <button disabled={@dare is none} on.click={share()} ...>
    <Icon name={icons.share_2}/>"Share"
  </button>
}

pub view ShareDialog() {
  if @link is some(link) {
    <dialog.Dialog class="parchment share" aria-label="Your course's link" on.close={@link = none}>
      <h2>"Dare a friend"</h2>
      <p>"This link holds your course, and your best volley as its hint."</p>
      <textarea aria-label="Link" readonly value={link} on.mount={element.select()}></textarea>
      <p role="status">{@copy_status}</p>
      <button class="primary" on.click={@link = none}>"Close"</button>
    </dialog.Dialog>
  }
}

task open_links {
  restart on router.fragment()

  code = Text(router.fragment().strip_prefix(marker) else return)
  navigation.receive(Dare.from_code(code)) catch e {
    match e {
      Refusal(refusal) => refuse(reason_for(refusal))
      Full(_) => refuse(
        "The workshop is full, with {max_courses} courses. Delete one, and open the link again."
      )
    }
  }

  // Otherwise a reload would bring back a course that has been deleted.
  if Href.on_this_site(router.url.cut('#').0) is some(plain) { router.replace(plain) }
}

// This stays until it's dismissed, since a link is often opened in a tab that isn't looked at yet.
fn refuse(reason: Str) {
  toasts.show("That link was refused. {reason}", kind: :error, duration: 0s)
}

fn reason_for(refusal: Refusal) -> Text {
  match refusal {
    :unreadable => "It can't be read, and may have been cut short."
    :over_limit(limit) => "Its course breaks a limit: {limit}."
    :no_win => "Its volley doesn't win its course."
  }
}
