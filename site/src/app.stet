import calls { CallError }
import ./bank/bank
import ./frame { Frame }
import ./marking/marking
import ./results/copies
import ./results/grades
import ./results/lessons

view NotFound(error: CallError) at else in Frame {
  <title>"Not found"</title>
  <main class="flow">
    <div class="empty">
      <h1>{error.message}</h1>
      <a class="button" href="/">"Go to the essays"</a>
    </div>
  </main>
}
