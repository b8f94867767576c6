// A machine's bills, and the owner's forms for recording and correcting one.
import editing { Draft }
import fields
import icons { Icon }
import locale
import time { Date }
import extra/data_table
import widgets/dialog
import ../../share/money { dollars, Usd }
import ../../share/worth { Cost }
import ../../src/bills { BillDetails }
import ../../src/fleet { ListedBill, MachineFile }
import ./layout { Field }
import ./parts { MoneyField }

data BillRow { id: Text, work: Text, paid_on: Date, amount: Usd, is_recent: Bool }

BillRow is fields.Fields

fn BillRow.new(bill: ListedBill, today: Date) -> BillRow {
  BillDetails { amount, paid_on, work } = bill.details
  BillRow {
    id: bill.id,
    work,
    paid_on,
    amount,
    is_recent: Cost { amount, paid_on }.is_recent(today),
  }
}

pub view BillsCard(file: MachineFile, may_edit: Bool) {
  var is_adding = false
  var correcting_id = ""
  live columns = [
    data_table.column("work", "Work", cell_class: "wrap"),
    data_table.column("paid_on", "Date"),
    data_table.column("amount", "Cost"),
    data_table.actions_column("Correct"),
  ].filter(column => may_edit or not column.is_actions)
  live rows = file.bills.map(bill => BillRow(bill, file.today))
  live table = data_table.table(@rows, row => row.id, @columns, default_sort: "-paid_on")

  <div class="card stack later bills">
    <div class="row">
      <h2>"Repair bills"</h2>
      if may_edit {
        <button class="small end" on.click={@is_adding = true}>"Record a bill"</button>
      }
    </div>
    <data_table.Table table={@table} label="Repair bills" empty="It has had no repairs.">
      view cell(row, field) {
        match field {
          "work" => <span class="two-lines">
            {row.work}
            if not row.is_recent { <small>"Over a year old, so not counted"</small> }
          </span>
          "paid_on" => "{locale.date(row.paid_on)}"
          "amount" => "{dollars(row.amount)}"
          else => <button
            class="ghost icon small"
            aria-label="Correct {row.work}"
            on.click={@correcting_id = row.id}
          >
            <Icon name={icons.pencil}/>
          </button>
        }
      }
    </data_table.Table>
    if @table.page_count > 1 { <data_table.Footer table={@table}/> }
  </div>
  if @is_adding {
    <AddBill machine_id={file.tag.id} on.close={@is_adding = false}/>
  }
  if file.bills.first_where(bill => bill.id == @correcting_id) is some(bill) {
    <CorrectBill machine_id={file.tag.id} bill={bill} on.close={@correcting_id = ""}/>
  }
}

view AddBill(machine_id: Text, on.close) {
  var draft = Draft<BillDetails>.blank()

  <dialog.Dialog aria-label="Record a bill" on.close={on.close()}>
    <form
      edits={edit @draft}
      key={machine_id}
      on.submit={
        await Server.bills.add(machine_id, form)
        await on.close()
      }
    >
      <h2>"Record a bill"</h2>
      <p class="muted">"This is for a repair that didn't go through this desk."</p>
      <BillFields bill={edit @draft} on.cancel={on.close()}/>
    </form>
  </dialog.Dialog>
}

view CorrectBill(machine_id: Text, bill: ListedBill, on.close) {
  var draft = Draft.of(bill.details)

  <dialog.Dialog aria-label="Correct a bill" on.close={on.close()}>
    <form
      edits={edit @draft}
      key={bill.id}
      on.submit={
        await Server.bills.correct(machine_id, bill.id, form)
        await on.close()
      }
    >
      <h2>"Correct a bill"</h2>
      <p class="muted">"If it shouldn't be here at all, make its cost 0."</p>
      <BillFields bill={edit @draft} on.cancel={on.close()}/>
    </form>
  </dialog.Dialog>
}

view BillFields(edit bill: Draft<BillDetails>, on.cancel) {
  <Field label="Work that was done" value={edit @bill.work} required/>
  <div class="pair">
    <MoneyField label="What it cost" value={edit @bill.amount}/>
    <Field label="Paid on" type="date" value={edit @bill.paid_on} required/>
  </div>
  <footer>
    <button type="button" on.click={on.cancel()}>"Cancel"</button>
    <button class="primary">"Save the bill"</button>
  </footer>
}
