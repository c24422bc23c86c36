import icons { Icon }
import widgets/toasts
import ./state
import ./views/today { Today }

view Page() {
  <header class="masthead">
    <h1><Icon name={icons.sunrise}/>"Lodge Chores " <em>"by Sunlight"</em></h1>
    <button class="ghost" disabled={not state.can_undo} on.click={state.undo_last()}>
      <Icon name={icons.undo_2}/>"Undo"
    </button>
  </header>
  <main><Today/></main>
  <toasts.ToastList/>
}
