// The form for reporting trouble.
import router
import text_search
import widgets/combobox { Option, SearchableSelect }
import widgets/toasts
import ../../src/machines { MachineTag }
import ../../src/reports
import ./layout { Shell }

fn as_option(tag: MachineTag) -> Option {
  label: Text = if tag.model.is_blank() { tag.name } else { "{tag.name} · {tag.model}" }
  Option { value: tag.id, label }
}

// A link can name the machine, as in /report?machine=ID.
view ReportScreen(machine: Text = "") at "/report" in Shell {
  live tags = await Server.machines.in_service()
  live options = @tags.map(as_option)
  var search = ""

  <title>"Report trouble"</title>

  // allow(unchecked-edit): This adds a report, and the machine is only a suggestion.
  <form
    class="card form-card"
    on.submit={
      _ = await Server.reports.add(form)
      form.reset()
      toasts.show("The shop has your report.", kind: :success)
      router.push("/")
    }
  >
    <h1>"Report trouble"</h1>
    if @tags.is_empty() {
      <p class="alert">"The owner hasn't added any machines yet."</p>
    }
    <div>
      <label>
        "Which machine?"
        <SearchableSelect
          name="machine_id"
          options={@options.filter(option => text_search.contains(option.label, @search))}
          initial={@options.first_where(option => option.value == machine)}
          on.search={@search = value}
          placeholder="Choose one, or type its name"
          not_an_option="Choose a machine from the list."
          required
        />
      </label>
    </div>
    <div>
      <label>
        "What's wrong?"
        <textarea
          name="trouble"
          placeholder="What does it do, and when did it start?"
          required
        ></textarea>
      </label>
    </div>
    <label><input type="checkbox" name="is_down"/> "It can't be used at all"</label>
    <footer>
      <button type="button" on.click={router.push("/")}>"Cancel"</button>
      <button class="primary">"Send report"</button>
    </footer>
  </form>
}
