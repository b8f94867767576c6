// Small views that several screens draw.
import icons { Icon }
import ../../share/kinds { Kind }

pub view KindIcon(kind: Kind) {
  drawing = match kind {
    :mower => icons.tractor
    :trimmer => icons.scissors
    :blower => icons.wind
    :other => icons.cog
  }

  <span class="kind-icon" title={kind.label}><Icon name={drawing}/></span>
}

pub view ReportButton() {
  <a class="button primary" href="/report"><Icon name={icons.megaphone}/>"Report trouble"</a>
}

pub view MoneyField(label: Str, ...input) {
  <div>
    <label>
      {label}
      <span class="input">
        <span aria-hidden="true">"$"</span>
        <input inputmode="decimal" autocomplete="off" required .../>
      </span>
    </label>
  </div>
}
