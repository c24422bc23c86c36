// The controls for a practice day's clock.
import icons { Icon }
import ../rules/guide { Guide }
import ../rules/practice
import ../rules/units { bedtime }
import ../state
import ./words

// A played day goes by in about half a minute.
const minutes_a_beat = 5
const beat = 200ms

pub view PracticeBar(guide: Guide) {
  var is_playing = false

  task play {
    run while @is_playing

    while @is_playing {
      await sleep(beat)
      @is_playing = state.carry_on(lodge => practice.play(edit lodge, minutes_a_beat))
    }
  }

  fn toggle_play() {
    @is_playing = not @is_playing
      and state.change("playing the day", lodge => practice.play(edit lodge, minutes_a_beat))
  }

  fn skip_ahead() {
    state.change("moving the clock", lodge => practice.move_on(edit lodge, bedtime))
  }

  <section class="practice" aria-label="Practice day">
    <p><b>"Practice day, {words.time(guide.day.now)}"</b></p>
    <div>
      if not guide.is_practice_over() {
        <button on.click={toggle_play()}>
          if @is_playing {
            <Icon name={icons.pause}/>"Pause"
          } else {
            <Icon name={icons.play}/>"Play"
          }
        </button>
        <button disabled={@is_playing} on.click={skip_ahead()}>
          <Icon name={icons.skip_forward}/>"Skip to {words.time(practice.next_stop(guide))}"
        </button>
      }
      <button on.click={state.change("ending the practice", lodge => lodge.end_day())}>
        "End practice"
      </button>
    </div>
  </section>
}
