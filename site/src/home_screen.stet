// A worker's screen, which says whether each machine that they've reported is coming back.
import router
import widgets/dialog
import ../../src/account
import ../../src/reports { Outlook, OwnMachine, OwnReport }
import ./layout { Shell }
import ./parts { KindIcon, ReportButton, ReportTime }

view Home() at "/" in Shell {
  live me = await Server.account.me()
  live own = await Server.reports.mine()

  task send_staff_to_desk {
    run while @me.is_staff

    router.replace("/desk")
  }

  if not @me.is_staff { <OwnMachines own={@own}/> }
}

view OwnMachines(own: [OwnMachine]) {
  <title>"Your machines"</title>
  <header>
    <h1>"Your machines"</h1>
    <ReportButton/>
  </header>
  if own.is_empty() {
    <p class="empty">
      "Report trouble with a machine, and you'll see here whether it's coming back."
    </p>
  }
  <div class="tiles">
    for machine in own key machine.tag.id { <OwnMachineCard machine={machine}/> }
  </div>
}

data Wording { headline: Str, detail: Str, tone: Literal }

table wording(outlook: Outlook) -> Wording {
  :undecided       => Wording { headline: "Not known yet", detail: "The shop is looking into it.", tone: "waiting" }
  :coming_back     => Wording { headline: "Coming back", detail: "It's being repaired.", tone: "working" }
  :back            => Wording { headline: "Back in service", detail: "It's ready to use.", tone: "good" }
  :not_coming_back => Wording { headline: "Not coming back", detail: "It has been retired.", tone: "bad" }
}

view OwnMachineCard(machine: OwnMachine) {
  words = wording(machine.outlook)

  <article class="card stack">
    <div class="row titled">
      <KindIcon kind={machine.tag.kind}/>
      <div class="two-lines">
        <h2>{machine.tag.name}</h2>
        <small>{machine.tag.model}</small>
      </div>
    </div>
    <p class="outlook tone-{words.tone}">
      <strong>{words.headline}</strong>
      match machine.replacement {
        :not_ordered => <span>{words.detail}</span>
        :on_order => <span>"A replacement is on order"</span>
        :arrived(name) => <span class="typed">"Replaced by {name}"</span>
      }
    </p>
    <ul class="list">
      for report in machine.reports { <ReportRow report={report}/> }
    </ul>
  </article>
}

view ReportRow(report: OwnReport) {
  <li>
    <div>
      <p class="typed">{report.trouble}</p>
      <small>"You reported this " <ReportTime at={report.reported_at}/></small>
    </div>
    if report.may_withdraw {
      <button
        class="ghost small"
        aria-label="Withdraw {report.trouble}"
        on.click={
          if await dialog.confirm(
            "Withdraw this report?",
            detail: report.trouble,
            accept: "Withdraw it",
          ) {
            await Server.reports.withdraw(report.id)
          }
        }
      >
        "Withdraw"
      </button>
    }
  </li>
}
