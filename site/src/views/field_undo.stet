// The browser keeps a field's undo for as long as its element lasts, even if it's given other text.
// Undo would then put what was deleted from the old text into the new.
import browser
import ../workshop

// Gives a key for the field with this id, which changes when another tab rewrites its text.
pub helper until_rewritten(id: Str, saved_text: Str) {
  pub var key = 0
  var last_text: Text = saved_text
  var saves_heard = workshop.outside_saves

  task renew_field {
    restart on saved_text, workshop.outside_saves

    if saved_text != @last_text and workshop.outside_saves != @saves_heard {
      @key += 1
      if document.active_element?.id == id {
        Window.focus(id)
        Window.place_caret(id, saved_text)
      }
    }

    (@last_text, @saves_heard) = (saved_text, workshop.outside_saves)
  }
}
