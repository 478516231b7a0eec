// Says whether the draft is fair, and gives each reason if it isn't.
import ../rules/fairness { Reason, Review }
import ../wording

pub view Standing(review: Review) {
  <div class="standing" class.fair={review.is_fair()} role="status">
    if review.is_fair() {
      <strong>"It's fair."</strong>
      <p>"Send it, or try it yourself."</p>
    } else {
      <strong>"It isn't fair yet."</strong>
      <ul>
        for reason in Reason.all if review.has(reason) {
          <li class="reason {reason.name}">"{wording.reason(reason, review.count(reason))}."</li>
        }
      </ul>
    }
  </div>
}
