// The field in which the pupil types a moon's name. It lies over the label, and follows it.
import browser
import widgets/floating

import ./book { OpenLabel }

pub view NameField(label: OpenLabel) {
  var typed = label.name

  // The picture's own handler hears a press there.
  task close_on_press_elsewhere {
    await Window.wait_for_press_outside("#naming, .surface")
    book.close_field_without_refocusing()
  }

  <div class="plumb-line" style.left="{label.place.x}px">
    <div style.height="{label.place.y}px"></div>
    <div class="plumb"></div>
  </div>
  <floating.Panel
    id="naming"
    anchor={:element(".plumb")}
    placement={floating.Placement { align: :center, gap: 0 }}
  >
    <form on.submit={book.finish_naming(@typed)}>
      <input
        aria-label="The moon’s name"
        autocomplete="off"
        autocapitalize="off"
        spellcheck="false"
        enterkeyhint="done"
        autofocus
        value={edit @typed}
        on.mount={element.select()}
        on.keydown.escape={
          // Escape would also put back whatever Show me is holding.
          event.stop_propagation()
          book.close_field()
        }
      />
    </form>
  </floating.Panel>
}
