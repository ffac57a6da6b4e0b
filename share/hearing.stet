// Everything about a hearing that its secretary decides.
import ./sitting_days { SittingDays }

// A form shows the message that follows each `where`.
pub type Name = Text
  where not it.is_blank() and it.char_count() <= 100, "Enter a name of up to 100 characters."

pub type Remark = Text where it.char_count() <= 200, "Keep this to 200 characters."

pub data Details { claimant: Name, respondent: Name, reference: Remark, venue: Remark }

pub fn Details.title(self) -> Text { "{@claimant} v {@respondent}" }

pub fn Details.subtitle(self) -> Text {
  parts: List<Text> = [@reference, @venue]
  parts.filter(part => not part.is_blank()).join(" · ")
}

pub data Hearing { details: Details, days: SittingDays = [] }
