// The notices lie at the head of the window, and a hint, the board and a dialog make room for them.
import page

// A page scrolls by whole pixels, so it needs a little to spare.
const gap = 2.0

// How far down the window they reach, in pixels.
pub var reach = 0.0

task measure {
  // A large window has room for them as it is, and so its tests need no browser with a layout.
  while not Window.matches_media("(width < 56rem), (height < 47rem)") {
    await Window.wait_for(["resize"])
  }

  await page.watch_rect(".toasts", list => {
    @reach = if list is some(box) and box.height > 0.0 { box.y + box.height + gap } else { 0.0 }
  })
}
