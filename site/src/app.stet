import ./director
import ./views/stage { Stage }

view Page() {
  <main class="dark">
    <Stage/>
    for i, question in director.asked.questions key i {
      <button on.click={director.form(:bars(i))}>{question.title}</button>
      <button on.click={director.form(:crossed(i, 0))}>"Table {i + 1}"</button>
      <button on.click={director.form(:ring(i))}>"Ring {i + 1}"</button>
    }
  </main>
}
