// The bar that goes above every screen.
import icons { Icon }
import router
import widgets/toasts

pub view Frame(children: view()) {
  live section = router.segments().first() else "essays"

  <div class="shell">
    <header>
      <a class="brand" href="/"><Icon name={icons.pen_line}/>"Essay Marker"</a>
      <nav>
        <a href="/" aria-current={if @section == "essays" { "page" }}>
          <Icon name={icons.highlighter}/>"Mark"
        </a>
      </nav>
    </header>
    children()
    <toasts.ToastList/>
  </div>
}
