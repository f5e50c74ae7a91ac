// The text records that only the new panel has, each of which may be ticked to keep it.
import ../dns/names { Name }
import ../job/job { Job }
import ../moving/keeping { Offer }

pub view Offers(edit job: Job, offers: [Offer], domain: Name) {
  <div class="offers" role="group" aria-labelledby="offers-heading">
    <h3 id="offers-heading">"Keep any of its text?"</h3>
    <p>"Only the new panel has these. Step 2 removes each one that isn't ticked."</p>
    for i, offer in offers key i {
      (name, text) = (names.shorten(offer.record.name, domain), offer.record.value.for_panel())
      <label class="offer">
        <input
          type="checkbox"
          aria-label="Keep {name} {text}"
          aria-describedby="refusal-{i}"
          checked={offer.is_kept}
          disabled={offer.refusal is not none}
          on.change={@job.set_keeps(offer.record, checked)}
        />
        <span>
          <code class="record-value" title={text}><strong>{name}</strong>" {text}"</code>
          <small id="refusal-{i}">
            if offer.refusal is some(refusal) { "Can't be kept. {refusal.reason()}" }
          </small>
        </span>
      </label>
    }
  </div>
}
