// When typing on the job card is entered, and when the change that it makes ends.
//
// - Enter, or leaving the field, enters what was typed. Up and Down enter their hours at once.
// - Until then the field keeps its keys, so Ctrl+Z undoes only typing, and the browser asks before
//   it leaves the page.
// - All the hours that a field enters are one change to undo. That ends at Enter, or when a field
//   next gets the focus, or at any other change to the plan.
import browser
import router
import ../changes/commands
import ../words

// After `on.enter`, the field shows `text` again. So what's refused goes back by itself.
pub view TypedInput(text: Str, on.enter: Text, on.ready: HTMLInputElement, ...input) {
  var is_typing = false

  task guard_typing {
    run while @is_typing

    await router.ask_before_leaving(words.unsaved)
  }

  // On Enter and on leaving the field, the browser reports a change, which comes here.
  fn enter(typed: Str) {
    @is_typing = false
    on.enter(typed)
  }

  // It reports none for the text that the field had before any typing, even if Up or Down has
  // entered another since.
  fn enter_unreported(typed: Str) {
    if @is_typing { on.enter(typed) }
  }

  fn set_up(field: HTMLInputElement) {
    // An `on.input` handler would have the field show `text` again after every key.
    field.on_input(_ => @is_typing = true)
    on.ready(field)
  }

  <input
    value={text}
    on.mount={set_up(element)}
    on.focus={commands.finish_hours()}
    on.keydown={if @is_typing { event.stop_propagation() }}
    on.change={enter(value)}
    on.keyup.enter={
      enter_unreported(value)
      commands.finish_hours()
    }
    on.blur={
      enter_unreported(value)
      @is_typing = false
    }
    ...
  />
}

// Enters what a TypedInput has, without ending its change. The field needs an id.
pub fn enter_at_once(field: HTMLInputElement) { Window.report_change(field.id) }
