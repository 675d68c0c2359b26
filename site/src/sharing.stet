// Links that carry a line: copying one, and opening one.
import browser
import router
import ./address
import ./edits
import ./game
import ./keeping
import ./news
import ./rules/link

// The line is in the fragment, which isn't sent to the host, so no host's limit applies to it.
const line_prefix = "line="

// A test can't make the browser's own clipboard refuse, but it can stand in for this.
pub port Copier {
  write(text: Text) within 10s -> copied | refused
}

pub data BrowserCopier {}

pub BrowserCopier is Copier {
  fn write(self, text: Text) -> Copier.write {
    if await Clipboard.write(text) { :copied } else { :refused }
  }
}

pub data Link { address: Text, has_line: Bool }

// A link that the browser wouldn't copy, which is shown to be copied by hand.
pub var uncopied: Link? = none

// A link to the try that's showing changes only the fragment, and doesn't load the page again.
task update_address {
  restart on game.try_name, router.url

  if router.fragment().strip_prefix(line_prefix) is some(code) { take_line(code) }
  router.replace(address.short(game.try_name))
}

action take_line(code: Text) {
  queue if running

  keeping.hear_other_tabs()

  // A try that has just been opened empties Undo, and the line has to come after that.
  await next_draw()
  line = link.line_in(code, game.mission_id, game.trip) catch refusal {
    news.announce(:refused(refusal))
    return
  }

  if line == game.trip.sketch { edits.end_stroke() } else { edits.replace_line(line) }
  news.announce(:arrived)
}

fn present_link() -> Link {
  short = "{window.origin}{window.location.pathname}{address.short(game.try_name)}"
  code = link.code_of(game.mission_id, game.trip)
    else return Link { address: short, has_line: false }
  Link { address: "{short}#{line_prefix}{code}", has_line: true }
}

pub action copy_link() {
  restart if running

  // Copying a link changes nothing that's kept, and makes no move.
  claim never uses Storage.set
  claim game.set_sketch never called

  wanted = present_link()
  if await Copier.write(wanted.address) is :copied {
    news.announce(if wanted.has_line { :copied } else { :copied_without_line })
  } else {
    news.forget()
    @uncopied = wanted
  }
}

pub fn dismiss_uncopied() { @uncopied = none }
