// The lodge under today's sky. The sun keeps the time, and the windows are lit after dusk.
import ../rules/sun { Sky }
import ../rules/units { dawn, dusk }
import ./curves

type Light = night | twilight | day

fn light_at(minute: Int) -> Light {
  if minute < dawn or minute >= dusk { return :night }
  if sun.height(minute) < 250 { :twilight } else { :day }
}

// Until noon, a sky that will cloud over looks clear.
fn look_of(sky: Sky, minute: Int) -> Sky {
  if sky != :clouding { return sky }
  if minute < sun.noon { :clear } else { :overcast }
}

pub view Scene(sky: Sky, minute: Int, title: Str, subtitle: Str) {
  <div class="scene {light_at(minute).name} {look_of(sky, minute).name}">
    <span class="stars"></span>
    <span
      class="sun"
      style.left="{34.0 + curves.across(minute, dusk) * 0.6}%"
      style.top="{66 - sun.height(minute) / 20}%"
    ></span>
    <svg viewBox="0 0 1200 180" preserveAspectRatio="xMaxYMax slice" aria-hidden="true">
      <Mountains/>
      <Clouds/>
      <Lodge/>
      <PrayerFlags/>
    </svg>
    <span class="rain"></span>
    <hgroup><h2>{title}</h2><p>{subtitle}</p></hgroup>
  </div>
}

view Mountains() {
  <path
    class="far"
    d="M0 150 90 132l70 10 110-20 80 10 90-28 50 12 84-56 34 24 30-12 50 36 62-44 40-36 16 14 14-18 52 58 40-20 52 30 70-52 48 38 38-16 80 44v74H0z"
  />
  <path
    class="snow"
    d="m574 60 34 24 30-12 26 19-22-5-14 12-20-3-18 11-12-14-24 8-14-16zm176 4 40-36 16 14 14-18 52 58-24-8-10 16-18-20-20 18-14-16-24 14-34-6zm284-24 48 38-18-2-12 14-20-16-22 12-30-5z"
  />
  <path
    class="shade"
    d="m574 60 6 44-14 50 122-46-50-36-30 12zm246-36-6 46 26 76 72-44-40-20zm214 16-6 40 30 62 64-40-40-24z"
  />
  <path class="middle" d="M0 158q120-18 250-4t260-14 240-4 230-14 220 2v56H0z"/>
  <path class="near" d="M0 172q300-10 560 0 200-4 320-14t320-6v28H0z"/>
  for x in [700, 722, 748, 1150, 1174] {
    <path class="pine" d="M{x} {118 + x % 13}l-8 18h4l-8 16h5l-8 16h30l-8-16h5l-8-16h4z"/>
  }
}

const first_clouds = [(560, 36), (860, 54), (1090, 26)]
const later_clouds = [(470, 76), (700, 30), (960, 28), (730, 78), (1100, 72)]

view Clouds() {
  for (x, y) in first_clouds key x { <path class="cloud" d={cloud_at(x, y)}/> }
  for (x, y) in later_clouds key x { <path class="cloud extra" d={cloud_at(x, y)}/> }
}

fn cloud_at(x: Int, y: Int) -> Text {
  "M{x} {y}a13 13 0 0 1 14-17 22 22 0 0 1 40-7 17 17 0 0 1 28 8 12 12 0 0 1 20 16q-2 5-10 5h-84q-7 0-8-5z"
}

view Lodge() {
  <rect class="wall" x="950" y="112" width="130" height="52"/>
  <rect class="footing" x="950" y="156" width="130" height="9"/>
  <rect class="footing" x="1056" y="82" width="9" height="18"/>
  <path class="roof" d="m940 116 20-26h110l20 26z"/>
  for i in 0..3 {
    <path class="panel-glass" d="m{970 + i * 30} 94h26l2 17h-28z"/>
  }
  for x in [960, 984, 1034, 1058] {
    <rect class="window" x={x} y="126" width="13" height="16"/>
  }
  <rect class="door" x="1007" y="132" width="17" height="33"/>
}

const flag_colors: List<Literal> = ["#2f7fd0", "#f6f3ec", "#d5402f", "#35985a", "#f2c12e"]

view PrayerFlags() {
  <path class="string" d="M800 168v-66q72 26 144 12"/>
  for i in 0..10 {
    // The flags hang from the string's curve.
    (x, y) = (F64(805 + i * 14), 103.7 + 4.8 * F64(i) - 0.38 * F64(i * i))
    <rect class="flag" x={x} y={y} width="9" height="11" fill={flag_colors[i % 5]}/>
  }
}
