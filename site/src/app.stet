import icons { Icon }
import ./views/morning { MorningCheck }

view Page() {
  <header class="masthead">
    <h1><Icon name={icons.sunrise}/>"Lodge Chores " <em>"by Sunlight"</em></h1>
  </header>
  <main><MorningCheck/></main>
}
