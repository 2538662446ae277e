// What has been done about a player, newest first.
import widgets/relative_time { RelativeTime }
import ../../src/history { Line }

pub view HistoryPanel(lines: [Line]) {
  <section class="stack">
    <h2>"History"</h2>
    <ol class="history">
      for line in lines {
        <li><span>{line.text}</span> <RelativeTime at={line.at} is_past={true} class="muted"/></li>
      }
    </ol>
  </section>
}
