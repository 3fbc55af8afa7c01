// The rubric's categories, and the dialog that changes one.
import icons { Icon }
import ../desk/desk
import ../parts/unsaved { FormDialog }
import ../rules/points
import ../rules/rubric { Category, CategoryId, Color, Worth }

pub view RubricEditor() {
  var editing: Category? = none
  var is_adding = false

  <section class="sheet stack" aria-label="Rubric">
    <div class="row">
      <h2>"Rubric " <small class="muted">"{points.plain(desk.work.worth())} points"</small></h2>
      <button class="ghost end" on.click={@is_adding = true}>
        <Icon name={icons.plus}/>"New category"
      </button>
    </div>
    <ul class="categories bare-list">
      for category in desk.work.categories {
        <li data-color={category.color}>
          <button class="plain" aria-label="Edit {category.name}" on.click={@editing = category}>
            <span class="name">{category.name}</span>
            <Icon name={icons.pencil}/>
            <strong>{points.plain(category.worth)}</strong>
          </button>
        </li>
      }
    </ul>
  </section>
  if @is_adding {
    <CategoryForm saved={none} key="new" on.close={@is_adding = false}/>
  }
  if @editing is some(category) {
    <CategoryForm saved={category} key={category.id} on.close={@editing = none}/>
  }
}

fn least_used_color() -> Color {
  Color.all.min_by(color => desk.work.categories.count(it => it.color == color))
    else panic("there are six")
}

view CategoryForm(saved: Category?, on.close) {
  var name = saved?.name else ""
  var typed_worth = points.plain(saved?.worth else 10)
  var color = saved?.color else least_used_color()
  var problem: Text? = none
  live heading = if saved is none { "New category" } else { "Edit category" }

  fn refuse(reason: Str) { @problem = reason }

  fn submit() {
    if @name.is_blank() { return refuse("Give the category a name.") }
    amount = points.parse(@typed_worth) else return refuse(points.advice)
    worth = Worth.of(amount) else return refuse("A category has to be worth more than 0.")

    category = Category {
      id: saved?.id else CategoryId(0),
      name: @name.trim(),
      worth,
      color: @color,
    }

    is_saved = if saved is some(seen) {
      desk.change("editing {category.name}", work => work.change_category(seen, category))
    } else {
      desk.change("adding {category.name}", work => work.add_category(category))
    }

    if is_saved { on.close() }
  }

  fn delete(category: Category) {
    if desk.change("deleting {category.name}", work => work.remove_category(category.id)) {
      on.close()
    }
  }

  <FormDialog heading={@heading} on.close={on.close()}>
    <form on.submit={submit()}>
      <h2>{@heading}</h2>
      <label>"Name" <input autofocus value={edit @name}/></label>
      <div class="pair">
        <label>"Points it's worth" <input inputmode="decimal" value={edit @typed_worth}/></label>
        <label>
          "Highlighter"
          <select class="swatch" data-color={@color} value={edit @color}>
            for choice in Color.all { <option value={choice.name}>{choice.name}</option> }
          </select>
        </label>
      </div>
      if @problem is some(reason) { <p class="alert danger" role="alert">{reason}</p> }
      <footer>
        if saved is some(category) {
          <button type="button" class="ghost delete" on.click={delete(category)}>
            "Delete category"
          </button>
        }
        <button type="button" on.click={on.close()}>"Cancel"</button>
        <button class="primary">"Save"</button>
      </footer>
    </form>
  </FormDialog>
}
