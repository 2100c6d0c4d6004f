// Writes cases as the kind of file that a team can load.
import csv
import ../model/cases { Case }
import ../model/rules { Rulebook }
import ./rows { Column }

pub fn file_for(cases: [Case], book: Rulebook) -> Text {
  var out = csv.Writer.for_people(',')
  out.write_row(Column.all.map(column => column.heading()))
  for case in cases {
    finding: List<Text> = match case.verdict {
      :fraud(kind, loss) => ["fraud", book.type_label(kind), "{loss}", ""]
      :false_alarm(minutes) => ["false alarm", "", "", "{minutes}"]
      :unreviewed => ["", "", "", ""]
    }

    for alert in case.alerts {
      out.write_row(["{case.id}", book.label(alert.rule), "{alert.hour}"] + copy finding)
    }
  }

  out.take_text()
}
