// The keys that the board and the folded board both take.
import ../rules/gluing { Side }

// These are left to the browser and to the shortcuts.
pub fn is_chord(event: KeyEvent) -> Bool { event.alt or event.ctrl or event.meta }

pub table arrow_side(key: Str) -> Side? {
  "ArrowUp"    => :top
  "ArrowRight" => :right
  "ArrowDown"  => :bottom
  "ArrowLeft"  => :left
  else         => none
}
