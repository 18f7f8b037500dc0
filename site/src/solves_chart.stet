// A column for each rung, as tall as the number of students who solved the problem from there.
import ../../src/reports { Report }

pub view SolvesChart(report: Report) {
  live solves = [report.unaided.solved] + report.hints.map(hint => hint.tally.solved)
  live tallest = max(1, @solves.max() else 0)

  <ol class="solves" aria-label="Solves by the last hint bought">
    for rung, count in @solves key rung {
      <li>
        <span class="label">
          if rung == 0 { "No hint" } else { "Hint {rung}" }
        </span>
        <div class="plot">
          <div class="column" class.unaided={rung == 0} style.height="{count * 100 / @tallest}%">
            <strong>"{count}"</strong>
          </div>
        </div>
      </li>
    }
  </ol>
}
