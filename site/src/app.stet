must not panic

import icons { Icon }
import widgets/tabs

import ./book
import ./name_field { NameField }
import ./picture { Picture }
import ./rules/exercise { Exercise }
import ./rules/lesson { Lesson }
import ./rules/paper
import ./rules/show_me
import ./speaker

view Page() {
  <main
    class="light"
    class.tall={book.sheet == paper.tall}
    style.width="{book.sheet.size.x * book.zoom}px"
    on.keydown.escape={book.let_slip()}
  >
    <tabs.Panel id="figures"><Leaf key={book.leaf.world.lesson}/></tabs.Panel>
    <Controls/>
  </main>
}

view Controls() {
  <footer>
    <tabs.Tabs
      id="figures"
      aria-label="Figures"
      items={Lesson.all}
      selected={book.leaf.world.lesson}
      on.select={book.turn_to(value)}
    >
      view label(lesson) {
        <b>{lesson.figure}</b> <span class="topic">" {lesson.topic}"</span>
      }
    </tabs.Tabs>
    <button on.click={book.fetch_fresh_copy()}>"Fresh copy"</button>
    <button
      class="icon"
      aria-label="Sound"
      aria-pressed={speaker.is_on}
      on.click={speaker.toggle()}
    >
      <Icon name={if speaker.is_on { icons.volume_2 } else { icons.volume_x }}/>
    </button>
  </footer>
}

view Leaf() {
  live lesson = book.leaf.world.lesson

  <article class="leaf">
    <Picture>
      <header>
        <p class="running-head">"First Steps in the Heavens · Chapter VII"</p>
        <h1>{@lesson.title}</h1>
      </header>
      <p class="sr-only">{@lesson.prose()}</p>
      <Caption/>
      <Inventory/>
      if book.leaf.world.stock.is_returned() { <Returned/> }
    </Picture>
    if book.open_label is some(label) { <NameField label={label}/> }
    <Exercises/>
  </article>
}

view Caption() {
  live line = book.leaf.caption.line
  live struck_out = book.leaf.caption.struck_out

  <div class="caption">
    <p role="status">
      <b>"Fig. {book.leaf.world.lesson.figure}. "</b>
      <i key={@line}>{@line}</i>
    </p>
    <del key={@struck_out} aria-hidden="true">{@struck_out}</del>
  </div>
}

view Inventory() {
  live ice = book.census.ice
  live letters = book.census.letters

  <dl class="inventory">
    <div><dt>"Ice"</dt><dd>"{@ice.in_moons} in moons, {@ice.in_ring} loose"</dd></div>
    <div>
      <dt>"Letters"</dt>
      <dd>
        "{@letters.in_print} in print, {@letters.in_moons} in moons, {@letters.in_ring} loose"
      </dd>
    </div>
    <div><dt>"Lost"</dt><dd>{book.leaf.world.issued - book.census.total()}</dd></div>
    if book.misprints > 0 { <div><dt>"Misprints"</dt><dd>{book.misprints}</dd></div> }
  </dl>
}

// The librarian's stamp.
view Returned() {
  <aside class="returned" aria-label="Librarian’s stamp">
    <strong>"RETURNED"</strong>
    <span>{book.misprints.with_noun("misprint", "misprints")}</span>
    if book.misprints == 0 { <em>"It will have to do."</em> }
  </aside>
}

view Exercises() {
  live lesson = book.leaf.world.lesson

  <section class="exercises">
    <h2>"Exercises"</h2>
    <ol>
      for item in exercise.set_for(@lesson) { <ExerciseRow item={item}/> }
    </ol>
    <p class="others">
      "Nor may you"
      for item in exercise.others_for(@lesson) { <ShowButton item={item}>{item.name}</ShowButton> }
      <button
        class="link"
        aria-label="Name a moon"
        aria-disabled={not book.can_name}
        autofocus={book.is_focus_due}
        on.focus={book.close_field()}
        on.click={book.open_field_by_keyboard()}
      >
        "name"
      </button>
    </p>
  </section>
}

view ExerciseRow(item: Exercise) {
  live is_done = book.leaf.done.has(item)

  <li>
    if @is_done { <span class="tick" role="img" aria-label="Done">"✓"</span> }
    <span class.done={@is_done}>{item.wording}</span>
    <ShowButton item={item}>"Show me"</ShowButton>
  </li>
}

view ShowButton(item: Exercise, children: view()) {
  live can_show = show_me.is_offered(item, book.leaf.world)

  // A button that was really disabled would lose the focus each time that it was used.
  <button
    class="link"
    aria-label="Show me how to {item.name}"
    aria-disabled={not @can_show}
    on.click={book.show(item)}
  >
    children()
  </button>
}
