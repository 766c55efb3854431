// What a link holds: a course, and a volley that wins it.
import codec
import json { Json }
import ./layout { Layout }
import ./name { Name, is_blank, name_limit }
import ./replay { Replay }
import ./verdict { winning_stars }
import ./volley { Volley }

// Links that have been sent have to go on working, so this counts as saved.
pub data Contents { name: Name, layout: Layout, volley: Volley }
Contents is Json { is_saved = true }

// No Dare is ever made of a course that can't be won, or whose name is blank.
pub type Dare { pub readonly contents: Contents }
  claim wins(@contents) and not is_blank(@contents.name)

pub spec fn wins(contents: Contents) -> Bool {
  if Replay(contents.layout.course(), contents.volley) returns flown { flown.stars() >= 2 }
}

pub fn Dare.of(contents: Contents) -> Dare? {
  claim (result is not none) == (wins(contents) and not is_blank(contents.name))
  claim if result is some(dare) { dare.contents == contents }

  if is_blank(contents.name) { return none }
  flown = Replay(contents.layout.course(), contents.volley)
  if flown.stars() >= winning_stars { Dare { contents } } else { none }
}

// This is safe anywhere in an address.
pub fn Dare.code(self) -> Text {
  claim contents_in(result) == some(@contents)

  codec.base64_url(json.encode(@contents))
}

fn contents_in(code: Str) -> Contents? {
  bytes = try codec.from_base64(code)
  json.try_decode<Contents>(try bytes.utf8())
}

pub type Refusal = unreadable | over_limit(limit: Text) | no_win

pub fn Dare.from_code(code: Str) -> Dare {
  claim succeeds
    == (contents_in(code) is some(contents) and wins(contents) and not is_blank(contents.name))
  claim if succeeds { contents_in(code) == some(result.contents) }

  contents = contents_in(code) else fail fault_in(code)
  if is_blank(contents.name) { fail Refusal.over_limit(name_limit) }
  Dare.of(contents) else fail Refusal.no_win
}

// A friend gets just the course that was shared.
pub proof fn a_link_reads_back(dare: Dare) {
  claim if dare.code() returns code {
    if Dare.from_code(code) returns opened { opened.contents == dare.contents }
  }
}

// Each limit is a `where` that has a message of its own.
fn fault_in(code: Str) -> Refusal {
  bytes = codec.from_base64(code) else return :unreadable
  _ = json.decode<Contents>(bytes) catch e {
    if e.has_own_message() { return :over_limit("{e.reason}") }
  }

  :unreadable
}
