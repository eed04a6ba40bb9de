// What has happened, newest first.
import ../journal
import ../ticks
import ./console
import ./words

pub view Logbook() {
  live entries = console.shift.log

  <ol class="log">
    for at, entry in reverse @entries key at {
      is_surprise =
        entry.event is :assayed(made) and journal.surprise(made.was, made.now) is not none
      <li class.surprise={is_surprise}>
        <time>{ticks.label(entry.at)}</time>
        <span>{words.event(console.port, entry.event)}</span>
      </li>
    }
  </ol>
}
