import browser
import icons { Icon }
import ../rules/link { clues_of }
import ../state/play

// The clipboard, behind a port so that a test can have it refuse.
pub port Copier {
  write(text: Str) within forever -> copied | refused
}

pub data BrowserCopier {}

pub BrowserCopier is Copier {
  fn write(self, text: Str) -> Copier.write {
    if await Clipboard.write(text) { :copied } else { :refused }
  }
}

// Copies a link to the puzzle that's open.
pub view Share() {
  var link = ""
  var was_copied: Bool? = none

  fn copy_link() {
    clues = clues_of(play.game.puzzle).to_text()
    @link = "{window.location.origin}{window.location.pathname}?p={clues}"
    @was_copied = none
    @was_copied = (await Copier.write(@link)) is :copied
  }

  <div class="share">
    <button on.click={await copy_link()}><Icon name={icons.link}/>"Copy link"</button>
    <p role="status">
      match @was_copied {
        none => "Send the puzzle that's open. Its link holds the clues, and none of your work."
        some(true) => "Link copied."
        some(false) => "The browser wouldn't copy the link, so here it is to copy by hand."
      }
    </p>
    if @was_copied == false {
      <textarea
        readonly
        aria-label="Link to this puzzle"
        value={@link}
        on.mount={offer(element)}
      ></textarea>
    }
  </div>
}

fn offer(field: HTMLTextAreaElement) {
  field.focus()
  field.select()
}
