// A credential's history, newest first.
import locale
import ../../src/history { Line }

const recent_count = 10

pub view Timeline(lines: [Line]) {
  var shows_all = false
  live shown_count = if @shows_all { lines.size } else { min(lines.size, recent_count) }

  <section class="card stack">
    <h2>"History"</h2>
    <ol class="timeline">
      for line in lines[..@shown_count] {
        <li class.milestone={line.starts_version}>
          <p>{line.text}</p>
          <small class="muted">{locale.date_time(line.at)}</small>
        </li>
      }
    </ol>
    if @shown_count < lines.size {
      <button on.click={@shows_all = true}>"Show all {lines.size}"</button>
    }
  </section>
}
