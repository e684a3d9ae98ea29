// Who has changed or checked a park.
import avatar { Avatar }
import calls
import widgets/relative_time { RelativeTime }
import ../../src/park { ParkChange }
import ../../src/parks { ShownReport }
import ../../src/people

pub view LastCheck(report: ShownReport?) {
  last = report else return

  <small class="last-check">
    "Checked by {last.author}, " <RelativeTime at={last.at} is_past={true}/>
  </small>
}

// Anyone can take any name, so a coach is shown each author's address too.
pub view CoachHistory(park_id: Text, reports: [ShownReport]) {
  live found = Server.people.author_emails(park_id, reports.size)
  live emails = calls.keep_previous(@found)

  <History reports={reports} emails={@emails.value}/>
}

// `emails` is by the report's id.
pub view History(reports: [ShownReport], emails: Map<Text, Text>? = none) {
  <ul class="list history">
    for report in reports {
      <li>
        <Avatar name={report.author}/>
        <div>
          <p>"{report.author} {describe(report.change)}"</p>
          if emails?.get(report.id) is some(email) { <small class="email">{email}</small> }
          <small><RelativeTime at={report.at} is_past={true}/></small>
        </div>
      </li>
    }
  </ul>
}

fn describe(change: ParkChange) -> Text {
  match change {
    :added => "added the park"
    :reworded(was, now) => {
      var parts = List<Text>()
      if was.name != now.name {
        parts.push("the name from {quoted(was.name)} to {quoted(now.name)}")
      }

      if was.directions != now.directions {
        parts.push("the directions from {quoted(was.directions)} to {quoted(now.directions)}")
      }

      "changed {parts.join(", and ")}"
    }
    :edited => "changed the name or directions"
    :found(item) => "added the {item.label.lower_ascii()}"
    :lost(item) => "took off the {item.label.lower_ascii()}"
    :confirmed => "confirmed the list"
  }
}

fn quoted(text: Str) -> Text {
  if text.is_empty() { "nothing" } else { "“{text}”" }
}
