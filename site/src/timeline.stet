// A credential's history or a person's, newest first, a page at a time.
import locale
import ../../src/history { Line }

const recent_count = 10

pub view Timeline(title: Str, lines: [Line], edit before: Int?) {
  var shows_all = @before is not none
  live older_count = lines.last()?.number else 0
  live shown_count = if @shows_all { lines.size } else { min(lines.size, recent_count) }

  <section class="card stack">
    <h2>{title}</h2>
    <ol class="timeline">
      for line in lines[..@shown_count] {
        <li class.milestone={line.starts_version}>
          <p>{line.text}</p>
          <small class="muted">{locale.date_time(line.at)}</small>
        </li>
      }
    </ol>
    if @shown_count < lines.size {
      <button on.click={@shows_all = true}>
        if @older_count == 0 { "Show all {lines.size}" } else { "Show more" }
      </button>
    } else if @older_count > 0 {
      <button on.click={@before = @older_count}>"Show older lines"</button>
    }
    if @before is not none {
      <button on.click={@before = none}>"Back to the newest"</button>
    }
  </section>
}
