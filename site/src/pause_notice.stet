// The countdown of a student's pause, or else the warning of their next.
import ../../src/study { Pauses }
import ./wording

// This keeps `left` up to date. `refusal` says what the pause has turned away, if anything.
pub view PauseNotice(pauses: Pauses, edit left: Duration, refusal: Text?) {
  // This counts from what the server said was left, since the device's own time may be wrong.
  task count_down {
    restart on pauses.left

    @left = pauses.left
    end = Clock.monotonic() + pauses.left
    while @left > 0s {
      await sleep(@left + 1s - @left.round_up(1s))  // until the next whole second
      @left = end - Clock.monotonic()
    }
  }

  // A screen reader says these as they appear, but not each tick of the timer.
  <div aria-live="polite">
    if @left > 0s {
      <p class="alert warning">
        <span>
          "Take a moment to think. "
          <span role="timer" aria-live="off">
            "You can answer again in " <time>{wording.time(@left)}</time> "."
          </span>
        </span>
      </p>
      if refusal is some(text) { <p class="alert danger">{text}</p> }
    } else if pauses.next > 0s {
      <p class="next-pause warning">
        "Another wrong answer starts a pause of {wording.time(pauses.next)}."
      </p>
    }
  </div>
}
