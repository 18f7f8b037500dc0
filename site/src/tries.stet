// A student's wrong answers to one problem.

pub view Tries(label: Str, answers: List<Int>) {
  if not answers.is_empty() {
    <p class="tries">
      <span class="muted">"{label}: "</span>
      for i, answer in answers key i { <span class="badge">"{answer}"</span> }
    </p>
  }
}
