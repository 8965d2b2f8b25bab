// Counts what a run found, puts that in words, and says whether a person has to look at any of it.
import ./certificates { Agreement }
import ./settlement { RulingCheck }
import ./verdict { Decision }

// The certificates and rulings are none if their table wasn't in the input.
pub data Summary {
  sheets: SheetCounts = SheetCounts {},
  certificates: CertificateCounts? = none,
  rulings: RulingCounts? = none,
}

pub data SheetCounts {
  converted: Int = 0,
  ambiguous: Int = 0,
  rejected: Int = 0,
  written_off: Int = 0,
}

pub data CertificateCounts { kept: Int = 0, to_look_at: Int = 0 }

pub data RulingCounts { listed: Int, sheets_settled: Int, to_look_at: Int }

pub fn SheetCounts.add(edit self, decision: Decision) {
  match decision {
    :converted(_) => @converted += 1
    :ambiguous(_) => @ambiguous += 1
    :rejected(_) => @rejected += 1
    :written_off => @written_off += 1
  }
}

pub fn CertificateCounts.add(edit self, agreement: Agreement) {
  @kept += 1
  if agreement is not :agrees { @to_look_at += 1 }
}

pub fn RulingCounts.of(checks: [RulingCheck]) -> RulingCounts {
  RulingCounts {
    listed: checks.size,
    sheets_settled: checks.sum(check => check.settled),
    to_look_at: checks.count(check => check.finding is not :applied),
  }
}

pub fn Summary.needs_attention(self) -> Bool {
  @sheets.ambiguous + @sheets.rejected > 0
    or (@certificates is some(certificates) and certificates.to_look_at > 0)
    or (@rulings is some(rulings) and rulings.to_look_at > 0)
}

pub fn Summary.describe(self) -> Text {
  var lines: List<Text> = [@sheets.describe()]
  if @certificates is some(certificates) { lines.push(certificates.describe()) }
  if @rulings is some(rulings) { lines.push(rulings.describe()) }
  lines.join("\n")
}

fn SheetCounts.describe(self) -> Text {
  sheets = (@converted + @ambiguous + @rejected + @written_off).with_noun("sheet", "sheets")
  line = "{sheets}: {@converted} converted, {@ambiguous} ambiguous, {@rejected} rejected"
  if @written_off > 0 { "{line}, {@written_off} written off" } else { line }
}

fn CertificateCounts.describe(self) -> Text {
  "{@kept.with_noun("certificate", "certificates")} kept as issued: {@to_look_at} to look at"
}

fn RulingCounts.describe(self) -> Text {
  sheets = @sheets_settled.with_noun("sheet", "sheets")
  "{@listed.with_noun("ruling", "rulings")} settled {sheets}: {@to_look_at} to look at"
}
