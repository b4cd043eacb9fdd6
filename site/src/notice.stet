// A few words that show for a while in the picture's sky, where they hide nothing that's played.

type Message = welcome(Text) | refusal(Text)

var shown: Message? = none

pub fn welcome(words: Str) { show(:welcome(words), 5s) }
pub fn refuse(words: Str) { show(:refusal(words), 3s) }
pub fn clear() { @shown = none }

action show(message: Message, time: Duration) {
  restart if running

  @shown = message
  if message is :welcome(_) {
    // By the next frame, the browser has put the page back where it was scrolled to.
    _ = await Window.next_frame()
    Window.scroll_into_view("sky")
  }

  await sleep(time)
  clear()
}

pub view Notice() {
  <div id="sky" class="sky" class.refusal={@shown is some(:refusal(_))} role="status">
    if @shown is some(:welcome(words) | :refusal(words)) { <p class="toast">{words}</p> }
  </div>
}
