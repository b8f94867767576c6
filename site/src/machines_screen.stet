// The staff's table of machines.
import fields
import icons { Icon }
import extra/data_table { DataTable }
import ../../share/money { dollars, Usd }
import ../../src/account
import ../../src/fleet { Listing }
import ./layout { Shell }

data MachineRow { id: Text, name: Text, model: Text, kind: Text, price: Usd, value: Usd }

MachineRow is fields.Fields

fn MachineRow.new(listing: Listing) -> MachineRow {
  Listing { tag, price, value } = listing
  MachineRow { id: tag.id, name: tag.name, model: tag.model, kind: tag.kind.label, price, value }
}

view MachinesScreen() at "/machines" in Shell {
  live me = await Server.account.me()
  live listings = await Server.fleet.list()
  live columns = [
    data_table.column("name", "Machine", also_shows: ["model"]),
    data_table.column("kind", "Kind", filter: true, cell_class: "wide-only"),
    data_table.column("price", "Price", cell_class: "wide-only"),
    data_table.column("value", "Value left"),
  ]
  live rows = @listings.map(listing => MachineRow(listing))
  live table = data_table.table(@rows, row => row.id, @columns, default_sort: "name")

  <title>"Machines"</title>
  <header>
    <h1>"Machines"</h1>
    if @me.is_owner {
      <a class="button primary" href="/add-machine"><Icon name={icons.plus}/>"Add a machine"</a>
    }
  </header>
  <DataTable table={@table} label="Machines" empty="There are no machines yet.">
    view cell(row, field) {
      match field {
        "name" => <a class="row-link two-lines" href="/machines/{row.id}" aria-label={row.name}>
          <strong>{row.name}</strong>
          <small>{row.model}</small>
        </a>
        "price" => "{dollars(row.price)}"
        "value" => "{dollars(row.value)}"
        else => "{@table.cell_text(row, field)}"
      }
    }
  </DataTable>
}
