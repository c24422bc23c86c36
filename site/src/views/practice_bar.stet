// The controls for a practice day's clock.
import icons { Icon }
import ../rules/guide { Guide }
import ../rules/practice
import ../rules/units { bedtime }
import ../state { ChangeKind }
import ./words

// A played day goes by in about half a minute.
const minutes_a_beat = 5
const beat = 200ms

// Returns false once the day is over.
fn play_a_beat(kind: ChangeKind) -> Bool {
  state.change(
    "playing the day",
    (lodge, _) => practice.play(edit lodge, minutes_a_beat),
    kind: kind,
  )
}

pub view PracticeBar(guide: Guide) {
  var is_playing = false

  task play {
    run while @is_playing

    while @is_playing {
      await sleep(beat)
      @is_playing = play_a_beat(:same_step)
    }
  }

  fn toggle_play() { @is_playing = not @is_playing and play_a_beat(:step) }

  fn skip_ahead() {
    state.change("moving the clock", (lodge, _) => practice.move_on(edit lodge, bedtime))
  }

  <section class="practice" aria-label="Practice day">
    <p><b>"Practice day, {words.time(guide.day.now)}"</b></p>
    <div>
      if not guide.is_practice_over() {
        <button on.click={toggle_play()}>
          if @is_playing {
            <Icon name={icons.pause}/>"Pause"
          } else {
            <Icon name={icons.play}/>"Play"
          }
        </button>
        <button disabled={@is_playing} on.click={skip_ahead()}>
          <Icon name={icons.skip_forward}/>"Skip to {words.time(practice.next_stop(guide))}"
        </button>
      }
      <button on.click={state.change("ending the practice", (lodge, _) => lodge.end_day())}>
        "End practice"
      </button>
    </div>
  </section>
}
