import icons { Icon }
import widgets/tabs
import widgets/toasts
import ./state
import ./views/chores { Chores }
import ./views/power { Power }
import ./views/today { Today }

table Screen | label: Str {
  today      | "Today"
  chores     | "Chores"
  power      | "Power"
}

view Page() {
  var screen = Screen.today

  <header class="masthead">
    <h1><Icon name={icons.sunrise}/>"Lodge Chores " <em>"by Sunlight"</em></h1>
    <tabs.Tabs
      id="screens"
      aria-label="Screens"
      items={Screen.all}
      selected={@screen}
      on.select={@screen = value}
    >
      view label(tab) { {tab.label} }
    </tabs.Tabs>
    <button class="ghost" disabled={not state.can_undo} on.click={state.undo_last()}>
      <Icon name={icons.undo_2}/>"Undo"
    </button>
  </header>
  <main>
    <tabs.Panel id="screens">
      match @screen {
        :today => <Today/>
        :chores => <Chores/>
        :power => <Power/>
      }
    </tabs.Panel>
  </main>
  <toasts.ToastList/>
}
