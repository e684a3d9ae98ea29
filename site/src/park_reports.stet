// Who has changed or checked a park.
import avatar { Avatar }
import widgets/relative_time { RelativeTime }
import ../../src/park { ParkChange }
import ../../src/parks { ShownReport }

pub view LastCheck(report: ShownReport?) {
  last = report else return

  <small class="last-check">
    "Checked by {last.author}, " <RelativeTime at={last.at} is_past={true}/>
  </small>
}

pub view History(reports: [ShownReport]) {
  <ul class="list history">
    for report in reports {
      <li>
        <Avatar name={report.author}/>
        <div>
          <p>"{report.author} {describe(report.change)}"</p>
          <small><RelativeTime at={report.at} is_past={true}/></small>
        </div>
      </li>
    }
  </ul>
}

fn describe(change: ParkChange) -> Text {
  match change {
    :added => "added the park"
    :edited => "changed the name or directions"
    :found(item) => "added the {item.label.lower_ascii()}"
    :lost(item) => "took off the {item.label.lower_ascii()}"
    :confirmed => "confirmed the list"
  }
}
