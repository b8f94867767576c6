// The replacements that are on order, and the owner's buttons for each.
import fields
import locale
import time { Date }
import extra/data_table
import widgets/dialog
import ../../share/money { dollars, Usd }
import ../../src/orders { Order }

data OrderRow {
  id: Text,
  machine_id: Text,
  name: Text,
  model: Text,
  ordered_on: Date,
  net_price: Usd,
}

OrderRow is fields.Fields

fn OrderRow.new(order: Order) -> OrderRow {
  Order { id, machine, model, ordered_on, net_price } = order
  OrderRow { id, machine_id: machine.id, name: machine.name, model, ordered_on, net_price }
}

pub view OrdersCard(listed: [Order], may_end: Bool) {
  live columns = [
    data_table.column("name", "Machine", sortable: false),
    data_table.column("model", "Model", sortable: false, cell_class: "wrap"),
    data_table.column("ordered_on", "Ordered", sortable: false),
    data_table.column("net_price", "Net price", sortable: false),
    data_table.actions_column("Next step", width: 300),
  ].filter(column => may_end or not column.is_actions)
  live rows = listed.map(order => OrderRow(order))
  live table = data_table.table(@rows, row => row.id, @columns)

  <div class="card stack orders">
    <div class="row">
      <h2>"On order"</h2>
      <strong class="end amount">"Total {dollars(listed.sum(order => order.net_price))}"</strong>
    </div>
    <data_table.Table table={@table} label="On order">
      view cell(row, field) {
        match field {
          "name" => <a href="/machines/{row.machine_id}">{row.name}</a>
          "model" => "{row.model}"
          "ordered_on" => "{locale.date(row.ordered_on)}"
          "net_price" => "{dollars(row.net_price)}"
          else => if listed.first_where(order => order.id == row.id) is some(order) {
            <OrderButtons key={order.id} order={order}/>
          }
        }
      }
    </data_table.Table>
    if @table.page_count > 1 { <data_table.Footer table={@table}/> }
  </div>
}

pub view OrderButtons(order: Order) {
  fn cancel() {
    if await dialog.confirm(
      "Cancel the order for {order.machine.name}?",
      detail: "It stays retired, and its quote can be revised and ordered again. Nothing is sent to a dealer.",
      accept: "Cancel the order",
      decline: "Keep the order",
      is_destructive: true,
    ) {
      await Server.orders.cancel(order.machine.id, order.id)
    }
  }

  <div class="row">
    <a
      class="button small"
      href="/machines/{order.machine.id}/arrival/{order.id}"
      aria-label="Record the arrival for {order.machine.name}"
    >
      "Record the arrival"
    </a>
    <button
      class="small"
      aria-label="Cancel the order for {order.machine.name}"
      on.click={await cancel()}
    >
      "Cancel the order"
    </button>
  </div>
}
