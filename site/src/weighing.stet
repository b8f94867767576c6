// Sets a machine's remaining value beside the past year's repairs and an estimate, as two bars on
// one scale, and says which is higher. It does the same with a replacement's yearly cost.
import ../../share/money { dollars, Usd }
import ../../share/replacing { ReplacementQuote }
import ../../share/worth { Balance }
import ./life_plot { percent }

// `balance` mustn't already include the estimate.
pub view Bars(balance: Balance, estimate: Usd?, is_small: Bool = false) {
  amount = estimate else 0
  total = balance.costs() + amount
  scale = max(total, balance.value)

  <figure class="weighing" class.compact={is_small}>
    <p class="bar-label">
      <span>"Value left today"</span><strong>{dollars(balance.value)}</strong>
    </p>
    <div class="bar"><Segment series="value" amount={balance.value} scale={scale}/></div>
    <p class="bar-label">
      <span>
        if estimate is none { "Past year's repairs" } else { "Past year's repairs, with this one" }
      </span>
      <strong>{dollars(total)}</strong>
    </p>
    <div class="bar">
      <RepairSegments balance={balance} estimate={amount} scale={scale}/>
      if total > balance.value {
        <span
          class="excess"
          style.width="{percent((total - balance.value).units, scale.units)}%"
        ></span>
      }
    </div>
    <figcaption class="legend">
      <span class="key billed">"Billed {dollars(balance.billed)}"</span>
      if balance.begun > 0 {
        <span class="key under-way">"Under way {dollars(balance.begun)}"</span>
      }
      if balance.approved > 0 {
        <span class="key approved">"Approved {dollars(balance.approved)}"</span>
      }
      if estimate is not none {
        <span class="key estimate">"This estimate {dollars(amount)}"</span>
      }
    </figcaption>
  </figure>
}

pub view ReplacingBars(terms: ReplacementQuote, balance: Balance, estimate: Usd) {
  (yearly, repairs) = (terms.yearly_cost(), balance.costs() + estimate)
  scale = max(yearly, repairs)

  <p class="comparison" role="status">{terms.compare(repairs).words()}</p>
  <figure class="weighing compact">
    <p class="bar-label"><span>"Replacing, each year"</span><strong>{dollars(yearly)}</strong></p>
    <div class="bar"><Segment series="replacing" amount={yearly} scale={scale}/></div>
    <p class="bar-label">
      <span>"Past year's repairs, with this one"</span><strong>{dollars(repairs)}</strong>
    </p>
    <div class="bar"><RepairSegments balance={balance} estimate={estimate} scale={scale}/></div>
  </figure>
}

view RepairSegments(balance: Balance, estimate: Usd, scale: Usd) {
  <Segment series="billed" amount={balance.billed} scale={scale}/>
  <Segment series="under-way" amount={balance.begun} scale={scale}/>
  <Segment series="approved" amount={balance.approved} scale={scale}/>
  <Segment series="estimate" amount={estimate} scale={scale}/>
}

view Segment(series: Literal, amount: Usd, scale: Usd) {
  <span class="segment {series}" style.width="{percent(amount.units, scale.units)}%"></span>
}

pub view Finding(balance: Balance, estimate: Usd?, terms: ReplacementQuote?) {
  spare = balance.headroom() - (estimate else 0)
  comparison = terms.map(quoted => quoted.compare(balance.costs() + (estimate else 0)))

  <p class="outlook" class.tone-good={spare >= 0} class.tone-bad={spare < 0} role="status">
    if spare < 0 and estimate is none {
      <strong>"Already {dollars(-spare)} over its value"</strong>
      <span>"Any repair needs the owner's approval."</span>
    } else if spare < 0 {
      if comparison is some(:repairs_are_lower(_)) {
        <strong>"Repairs have passed its value"</strong>
      } else {
        <strong>"Fixing it has stopped making sense"</strong>
      }
      <span>"Repairs come out {dollars(-spare)} higher than the machine is worth."</span>
    } else if estimate is none {
      <strong>"Worth fixing for up to {dollars(spare)}"</strong>
      <span>"A higher estimate goes to the owner."</span>
    } else {
      <strong>"Still worth fixing"</strong>
      <span>"Repairs stay within the machine's value, with {dollars(spare)} to spare."</span>
    }
  </p>
}
