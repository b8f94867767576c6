// Small views that several screens draw.

pub view MoneyField(label: Str, ...input) {
  <div>
    <label>
      {label}
      <span class="input">
        <span aria-hidden="true">"$"</span>
        <input inputmode="decimal" autocomplete="off" required .../>
      </span>
    </label>
  </div>
}
