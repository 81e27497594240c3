// A press on a button sends the entry that was being typed. If the answer to that moved the button,
// or covered it, before the press ended, the click would miss. So such answers wait for its end.
import ./editor

// A finger's tap counts too, since the browser plays it as a mouse's press.
pub var is_down = false

task follow_presses {
  loop {
    await Window.wait_for(["mousedown"])
    @is_down = true

    // One of the browser's own menus may keep the release to itself.
    await race(() => await Window.wait_for(["mouseup"]), () => await sleep(3s))
    @is_down = false
  }
}

// Follows a value, except during a press or a drag.
pub helper steady<T: Owned + Copy + Equal>(wanted: T) {
  pub var value: T = wanted

  task follow {
    run while not (@is_down or editor.is_drafting)
    restart on wanted

    @value = wanted
  }
}
