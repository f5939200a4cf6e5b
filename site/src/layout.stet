// Measures what lies over the board, and scrolls a hint's page clear of it. site/layout.css has the
// rest of the layout, and says what its kinds of window are.
import page
import ./advice

// These have to agree with site/layout.css.
const narrow = "(width < 56rem)"
const short = "(height < 47rem)"

// A page scrolls by whole pixels, so it needs a little to spare.
const gap = 2.0

// How far down the window the notices reach, in pixels.
pub var notices_reach = 0.0

// This is measured only in a narrow window, where the card lies over the board.
var card_height = 0.0

// How much of the board a hint's card covers, in pixels.
pub live hint_cover = if advice.hint is none { 0.0 } else { @card_height }

task measure_notices {
  // A large window has room for them as it is, and so its tests need no browser with a layout.
  while not Window.matches_media("{narrow}, {short}") { await Window.wait_for(["resize"]) }
  await page.watch_rect(".toasts", list => {
    @notices_reach = if list is some(box) and box.height > 0.0 {
      box.y + box.height + gap
    } else {
      0.0
    }
  })
}

// A notice takes room from both the card and the board.
task make_room_for_notices {
  restart on @notices_reach

  scroll_to_hinted_page()
}

pub fn scroll_to_clue() {
  // The title comes last, so that it wins if they don't both fit.
  Window.scroll_into_view("hint-words")
  Window.scroll_into_view("hint-title")
  scroll_to_hinted_page()
}

pub fn scroll_to_answer() {
  Window.scroll_into_view("answer")
  scroll_to_hinted_page()
}

// This waits for the card to be drawn, since its height depends on its words.
action scroll_to_hinted_page() {
  restart if running

  await next_draw()
  showing = advice.hint else return
  if Window.matches_media(narrow) {
    card = page.rect(".hint") else return
    @card_height = card.height
  } else {
    Window.scroll_into_view("beside-board")
  }

  Window.scroll_into_view("page-{showing.move().row()}")
}
