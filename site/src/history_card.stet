// Who did what, starting with the latest.
import locale
import ../../src/history { Entry }

const entries_at_first = 8

pub view History(entries: [Entry], links_requests: Bool = false) {
  var shows_all = false
  live count = if @shows_all { entries.size } else { min(entries.size, entries_at_first) }

  <div class="card stack later">
    <h2>"History"</h2>
    <ol class="history">
      for i, entry in entries[..@count] key i {
        <li>
          // Only the name is bold, so one that ends in "(owner)" doesn't look like a role.
          <p class="typed">
            <strong><bdi>{entry.who}</bdi></strong>
            if entry.role is some(role) { " ({role.name})" }
            " {entry.deed}"
          </p>
          <small class="muted">
            {locale.date_time(entry.at)}
            if links_requests and entry.request_id is some(id) {
              " · " <a href="/requests/{id}">"See the request"</a>
            }
          </small>
        </li>
      }
    </ol>
    if @count < entries.size {
      <button class="ghost" on.click={@shows_all = true}>"Show all {entries.size}"</button>
    }
  </div>
}
