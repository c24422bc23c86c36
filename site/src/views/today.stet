// The day's screen, which begins with the morning's check.
import ../rules/guide { Guide }
import ../state
import ./agenda { Agenda }
import ./morning { MorningCheck }
import ./now { Now }
import ./timeline { Timeline }
import ./tonight { Tonight }
import ./updates { Updates }

pub view Today() {
  live today = guide.of(state.current)

  if @today is some(today) { <UnderWay guide={today}/> } else { <MorningCheck/> }
}

view UnderWay(guide: Guide) {
  <div class="spread">
    <div class="stack">
      <Now guide={guide}/>
      <Agenda guide={guide}/>
    </div>
    <div class="stack">
      <Updates today={guide}/>
      <div class="panel stack">
        <Tonight guide={guide}/>
        <Timeline guide={guide}/>
      </div>
    </div>
  </div>
}
