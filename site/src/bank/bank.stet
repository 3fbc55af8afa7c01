// The screen for the comment bank and the rubric.
import ../frame { Frame }
import ./comment_table { CommentTable }
import ./rubric_editor { RubricEditor }

view Bank() at "/bank" in Frame {
  <title>"Comment bank · Essay Feedback Marker"</title>
  <main class="screen">
    <header>
      <hgroup>
        <h1>"Comment bank"</h1>
        <p>"Change a comment's points or its cap, and every essay that uses it is regraded."</p>
      </hgroup>
    </header>
    <RubricEditor/>
    <CommentTable/>
  </main>
}
