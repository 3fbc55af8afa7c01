// The small pieces that show points, which several screens share.
import ../rules/points { Points }
import ../rules/progress { Verdict }
import ../rules/rubric { Category }

// A total, ringed in red pen.
pub view Total(earned: Points, worth: Points) {
  <p class="total">
    <strong>{points.plain(earned)}</strong><span>" / {points.plain(worth)}"</span>
  </p>
}

pub view CategoryBar(category: Category, earned: Points) {
  <li class="category-bar" data-color={category.color}>
    <span>{category.name}</span>
    <span class="earned">{points.out_of(earned, category.worth)}</span>
    <span class="track" aria-hidden="true">
      <span class="fill" style.width="{points.percent(earned, category.worth)}%"></span>
    </span>
  </li>
}

pub view VerdictBadge(verdict: Verdict?) {
  given = verdict else return

  <span
    class="badge verdict"
    class.success={given == :fixed}
    class.warning={given == :better}
    class.danger={given == :still_to_fix}
  >
    {given.label}
  </span>
}
