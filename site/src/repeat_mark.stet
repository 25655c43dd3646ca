import ../../share/purchase { Title }
import ../../src/pairing { Home }
import ./words { repeat_text }

// Draws nothing unless the partner has a purchase like this one, which `theirs` describes.
pub view RepeatMark(home: Home, theirs: Title?) {
  if theirs is some(title) {
    <small class="warning repeat">{repeat_text(home, title)}</small>
  }
}
