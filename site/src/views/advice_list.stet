import ../job/advice
import ../moving/plan { Plan }

pub view AdviceList(plan: Plan) {
  live found = advice.about(plan)

  if not @found.is_empty() {
    <ul class="advice" aria-label="Worth checking">
      for i, item in @found key i {
        <li><strong>{item.title}</strong><p>{item.detail}</p></li>
      }
    </ul>
  }
}
