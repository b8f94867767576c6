// A machine's replacement quote, and the staff's form for it.
import calls
import editing { Draft }
import widgets/dialog
import ../../share/money { dollars }
import ../../share/replacing { ReplacementQuote }
import ../../src/fleet { MachineFile }
import ../../src/quotes { ShownQuote }
import ./layout { Field }
import ./parts { MoneyField }

// `children` goes under the quote's figures.
pub view QuoteCard(file: MachineFile, children: view()) {
  var is_editing = false

  <div class="card stack replacement">
    <h2>"Replacement quote"</h2>
    if file.quote is some(quote) {
      <Terms terms={quote.terms}/>
    } else {
      <p class="muted">"Add a quote to see what a new one would cost each year."</p>
    }
    children()
    if file.may_change_quote {
      <div class="row lesser">
        <button class="link" on.click={@is_editing = true}>
          if file.quote is none { "Add a quote" } else { "Revise the quote" }
        </button>
        if file.quote is some(quote) { <RemoveButton quote={quote}/> }
      </div>
    }
  </div>
  if @is_editing {
    <QuoteDialog machine_id={file.tag.id} saved={file.quote?.terms} on.close={@is_editing = false}/>
  }
}

pub view Terms(terms: ReplacementQuote) {
  <h3 class="typed quoted-model">{terms.title()}</h3>
  <dl class="terms">
    <div><dt>"Price"</dt><dd>{dollars(terms.price)}</dd></div>
    <div><dt>"Trade-in"</dt><dd>{dollars(terms.trade_in)}</dd></div>
    <div><dt>"Net price"</dt><dd>{dollars(terms.net_price())}</dd></div>
    <div><dt>"Expected life"</dt><dd>{terms.life_years.with_noun("year", "years")}</dd></div>
    <div><dt>"Yearly cost"</dt><dd>{dollars(terms.yearly_cost())}</dd></div>
  </dl>
}

view RemoveButton(quote: ShownQuote) {
  live decision = calls.deciding_on(quote)

  fn remove() {
    if await dialog.confirm("Remove this quote?", accept: "Remove it", is_destructive: true) {
      await Server.quotes.remove(@decision.seen)
    }
  }

  <button class="link" on.click={await remove()}>"Remove the quote"</button>
}

view QuoteDialog(machine_id: Text, saved: ReplacementQuote?, on.close) {
  var draft = Draft.of(saved)

  <dialog.Dialog aria-label="Replacement quote" on.close={on.close()}>
    <form
      edits={edit @draft}
      key={machine_id}
      on.submit={
        await Server.quotes.save(machine_id, form)
        await on.close()
      }
    >
      <h2>"Replacement quote"</h2>
      <Field label="Make and model" value={edit @draft.model} placeholder="Toro 48"/>
      <div class="pair">
        <MoneyField label="Price" value={edit @draft.price}/>
        <MoneyField label="Trade-in" value={edit @draft.trade_in}/>
      </div>
      <Field
        label="Expected life in years"
        inputmode="numeric"
        value={edit @draft.life_years}
        required
      />
      <footer>
        <button type="button" on.click={on.close()}>"Cancel"</button>
        <button class="primary">"Save the quote"</button>
      </footer>
    </form>
  </dialog.Dialog>
}
