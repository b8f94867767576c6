// Small views that several screens draw.
import icons { Icon }
import locale
import widgets/dialog
import widgets/relative_time { RelativeTime }
import ../../share/kinds { Kind }
import ../../share/money { dollars }
import ../../share/status { Status }
import ../../src/jobs { Job }
import ../../src/machines { MachineTag }
import ../../src/records { Reason }
import ./layout { Field }

pub view KindIcon(kind: Kind) {
  drawing = match kind {
    :mower => icons.tractor
    :trimmer => icons.scissors
    :blower => icons.wind
    :other => icons.cog
  }

  <span class="kind-icon" title={kind.label}><Icon name={drawing}/></span>
}

pub view MachineTitle(tag: MachineTag) {
  <div class="row titled">
    <KindIcon kind={tag.kind}/>
    <div class="two-lines">
      <h1>{tag.name}</h1>
      <small>{tag.model}</small>
    </div>
  </div>
}

pub view ReportButton() {
  <a class="button primary" href="/report"><Icon name={icons.megaphone}/>"Report trouble"</a>
}

// RelativeTime says "now" for the first minute, which reads badly after "You reported this".
pub view ReportTime(at: Moment) {
  var now = Clock.now()
  live is_fresh = @now - at < 1m

  task follow_clock {
    run while @is_fresh

    loop {
      await sleep(1s)
      @now = Clock.now()
    }
  }

  if @is_fresh {
    <time datetime="{at}" title={locale.date_time(at)}>"just now"</time>
  } else {
    <RelativeTime at={at} is_past={true}/>
  }
}

pub view MoneyField(label: Str, ...input) {
  <div>
    <label>
      {label}
      <span class="input">
        <span aria-hidden="true">"$"</span>
        <input inputmode="decimal" autocomplete="off" required .../>
      </span>
    </label>
  </div>
}

table tone(status: Status) -> Literal {
  :with_owner                   => "danger"
  :needs_estimate or :sent_back => "warning"
  :within_value or :approved    => "success"
  :under_way                    => "hue-1"
  _                             => ""
}

pub view StatusBadge(status: Status) { <span class="badge {tone(status)}">{status.label}</span> }

// Some of one machine's jobs.
pub view JobList(title: Str, listed: [Job]) {
  if listed.is_empty() { return }
  <div class="card stack">
    <h2>{title}</h2>
    <ul class="list jobs">
      for job in listed {
        <li>
          <div>
            <a class="typed" href="/requests/{job.id}">{job.trouble}</a>
            if job.case.estimate is some(estimate) {
              <small>"Estimated at {dollars(estimate.amount)}"</small>
            }
          </div>
          <StatusBadge status={job.case.status}/>
        </li>
      }
    </ul>
  </div>
}

// Asks why, and closes once `on.give` has saved the answer.
pub view ReasonDialog(
  title: Str,
  example: Str,
  accept: Str,
  warning: Text? = none,
  on.give: Reason,
  on.close,
) {
  fn give(reason: Reason) { await on.give(reason) }

  <dialog.Dialog aria-label={title} on.close={on.close()}>
    <form
      on.submit={
        await give(form)
        await on.close()
      }
    >
      <h2>{title}</h2>
      if warning is some(words) { <p class="alert warning typed" role="alert">{words}</p> }
      <Field label="Why?" name="reason" placeholder={example} required autocomplete="off"/>
      <footer>
        <button type="button" on.click={on.close()}>"Cancel"</button>
        <button class="primary">{accept}</button>
      </footer>
    </form>
  </dialog.Dialog>
}
