// Compares certified results with the converted counts. A certificate is never corrected, and never
// helps to choose a reading.
import ./figure { Seeds }
import ./rows { each_row, percent_columns }
import ./sheet { Category, Percentages }

pub type Certified = figures(Percentages) | unreadable(reason: Text)

pub data Certificate { id: Text, sheet: Text, certified: Certified }

// certificates.csv, both as it was issued and as it was understood.
pub data Register { issued: Text, certificates: List<Certificate> }

pub fn read_register(text: Str) -> Register {
  claim if succeeds { result.issued == text }

  var certificates = List<Certificate>()
  each_row("certificates.csv", text, "certificate,sheet,{percent_columns}", row => {
    certified = Certified.figures(row.percentages()) catch e { Certified.unreadable(e.message) }
    certificates.push(Certificate {
      id: row.text("certificate"),
      sheet: row.text("sheet"),
      certified,
    })
  })

  Register { issued: text, certificates }
}

pub type Agreement = agrees | differs | unchecked

// `totals` has each sheet's seeds in each category, or none if it wasn't converted. Returns what
// was found, and why if it isn't agreement.
pub fn Certificate.compare(self, totals: Map<Text, [Int; 4]?>) -> (Agreement, Text) {
  listed = totals.get(@sheet) else return (:unchecked, "the sheet isn't in sheets.csv")
  counted = listed else return (:unchecked, "the sheet wasn't converted")
  percentages = match @certified {
    :figures(figures) => figures
    :unreadable(reason) => return (:unchecked, reason)
  }

  if percentages.all(figure => figure is none) { return (:unchecked, "it has no figures") }
  sown = Seeds(counted.sum())
  for category, percentage in percentages {
    figure = percentage else continue
    if not figure.as_percentage(sown, :up_or_down).has(counted[category]) {
      certified = "{Category.all[category].name}_percent is {figure.describe()}"
      return (:differs, "{certified} but the counts give {counted[category]} of {sown}")
    }
  }

  (:agrees, "")
}
