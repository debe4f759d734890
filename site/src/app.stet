import ./book
import ./picture { Picture }
import ./rules/paper

view Page() {
  <main
    class="light"
    class.tall={book.sheet == paper.tall}
    style.width="{book.sheet.size.x * book.zoom}px"
    on.keydown.escape={book.let_slip()}
  >
    <Leaf/>
  </main>
}

view Leaf() {
  live lesson = book.world.lesson

  <article class="leaf">
    <Picture>
      <header>
        <p class="running-head">"First Steps in the Heavens · Chapter VII"</p>
        <h1>{@lesson.title}</h1>
      </header>
      <p class="sr-only">{@lesson.prose()}</p>
    </Picture>
  </article>
}
