// The staff's table of machines.
import fields
import icons { Icon }
import extra/data_table { DataTable }
import widgets/tabs
import ../../share/money { dollars, Usd }
import ../../src/account
import ../../src/fleet { Listing }
import ./layout { Shell }
import ./life_plot { percent }

// `share` is the past year's repairs as a percentage of the value that's left.
data MachineRow {
  id: Text,
  name: Text,
  model: Text,
  kind: Text,
  is_in_shop: Bool,
  value: Usd,
  repairs: Usd,
  share: F64,
}

MachineRow is fields.Fields

fn MachineRow.new(listing: Listing) -> MachineRow {
  Listing { tag, balance, is_in_shop, .. } = listing
  MachineRow {
    id: tag.id,
    name: tag.name,
    model: tag.model,
    kind: tag.kind.label,
    is_in_shop,
    value: balance.value,
    repairs: balance.costs(),
    share: if balance.value == 0 {
      100.0
    } else {
      percent(balance.costs().units, balance.value.units)
    },
  }
}

view MachinesScreen(edit retired: Bool = false) at "/machines" in Shell {
  live me = await Server.account.me()
  live listings = await Server.fleet.list()

  <title>"Machines"</title>
  <header>
    <h1>"Machines"</h1>
    if @me.is_owner {
      <a class="button primary" href="/add-machine"><Icon name={icons.plus}/>"Add a machine"</a>
    }
  </header>
  <Totals in_service={@listings.filter(listing => not listing.is_retired)}/>
  <tabs.Tabs
    id="fleet"
    aria-label="Which machines"
    items={[false, true]}
    selected={@retired}
    on.select={@retired = value}
  >
    view label(is_retired) {
      if is_retired { "Retired" } else { "In service" }
    }
  </tabs.Tabs>
  <tabs.Panel id="fleet">
    <MachineTable listings={@listings.filter(listing => listing.is_retired == @retired)}/>
  </tabs.Panel>
}

view Totals(in_service: [Listing]) {
  <dl class="stats">
    <div><dt>"Machines in service"</dt><dd>"{in_service.size}"</dd></div>
    <div><dt>"With an open request"</dt><dd>"{in_service.count(it => it.is_in_shop)}"</dd></div>
    <div>
      <dt>"Their value today"</dt><dd>{dollars(in_service.sum(it => it.balance.value))}</dd>
    </div>
    <div>
      <dt>"Their past year's repairs"</dt>
      <dd>{dollars(in_service.sum(it => it.balance.costs()))}</dd>
    </div>
  </dl>
}

// The machines that are closest to not being worth fixing come first.
view MachineTable(listings: [Listing]) {
  live columns = [
    data_table.column("name", "Machine", also_shows: ["model"]),
    data_table.column("kind", "Kind", filter: true, cell_class: "wide-only"),
    data_table.column("is_in_shop", "Status", cell_class: "card-top"),
    data_table.column("value", "Value left"),
    data_table.column("repairs", "Past year's repairs"),
    data_table.column("share", "Repairs against value"),
  ]
  live rows = listings.map(listing => MachineRow(listing))
  live table = data_table.table(@rows, row => row.id, @columns, default_sort: "-share")

  <DataTable table={@table} label="Machines" empty="There are no machines here.">
    view cell(row, field) {
      match field {
        "name" => <a class="row-link two-lines" href="/machines/{row.id}" aria-label={row.name}>
          <strong>{row.name}</strong>
          <small>{row.model}</small>
        </a>
        "is_in_shop" => if row.is_in_shop {
          <span class="status warning">"Open request"</span>
        } else {
          <span class="muted">"No requests"</span>
        }
        "value" => "{dollars(row.value)}"
        "repairs" => "{dollars(row.repairs)}"
        "share" => <Share row={row}/>
        else => "{@table.cell_text(row, field)}"
      }
    }
  </DataTable>
}

view Share(row: MachineRow) {
  tone: Literal = if row.repairs > row.value or row.value == 0 {
    "bad"
  } else if row.share >= 50.0 {
    "waiting"
  } else {
    "good"
  }

  <span class="share tone-{tone}">
    if row.value == 0 { "No value left" } else { "{row.share.to_fixed(0)}%" }
    <span class="track"><span style.width="{min(row.share, 100.0)}%"></span></span>
  </span>
}
