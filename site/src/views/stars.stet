import ../rules/judging { Grade }

pub view Stars(grade: Grade) {
  <span class="stars" aria-hidden="true">
    if grade == :ruined { "✕" } else { {"★".repeat(grade.stars) + "☆".repeat(3 - grade.stars)} }
  </span>
}
