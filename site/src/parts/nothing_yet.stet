import icons { Icon }

// Stands in for a screen that has nothing to show until an essay has been marked.
pub view NothingYet(children: view()) {
  <div class="sheet empty">
    <Icon name={icons.notebook_pen}/>
    <p>children()</p>
    <a class="button primary" href="/">"Mark an essay"</a>
  </div>
}
