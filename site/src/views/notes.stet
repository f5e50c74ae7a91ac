import ../job/advice
import ../moving/plan { Plan }

pub view Notes(plan: Plan) {
  live found = advice.about(plan)

  if not @found.is_empty() {
    <ul class="notes" aria-label="Worth checking">
      for i, note in @found key i {
        <li><strong>{note.title}</strong><p>{note.detail}</p></li>
      }
    </ul>
  }
}
