import browser
import icons { Icon }
import site
import widgets/dialog
import widgets/tabs
import widgets/toasts
import ./state
import ./views/chores { Chores }
import ./views/power { Power }
import ./views/swipes
import ./views/today { Today }

// A lodge is seldom online, so the page opens without a network after its first visit.
const config = site.Config { base: "./", offline: site.Offline { files: ["icon.svg"] } }

table Screen | label: Str {
  today      | "Today"
  chores     | "Chores"
  power      | "Power"
}

view Page() {
  var screen = Screen.today

  <header class="masthead">
    <h1><Icon name={icons.sunrise}/>"Lodge Chores " <em>"by Sunlight"</em></h1>
    <tabs.Tabs
      id="screens"
      aria-label="Screens"
      items={Screen.all}
      selected={@screen}
      on.select={@screen = value}
    >
      view label(tab) { {tab.label} }
    </tabs.Tabs>
    <button class="ghost" disabled={not state.can_undo} on.click={state.undo_last()}>
      <Icon name={icons.undo_2}/>"Undo"
    </button>
  </header>
  <main on.mount={swipes.guard_sliders(element)}>
    if state.is_unreadable {
      <p class="alert warning" role="alert">
        "What was saved here couldn’t be read, so check the lodge under Chores and Power."
      </p>
    }
    <tabs.Panel id="screens">
      match @screen {
        :today => <Today/>
        :chores => <Chores/>
        :power => <Power/>
      }
    </tabs.Panel>
  </main>
  <dialog.ConfirmDialog/>
  <toasts.ToastList/>
}
