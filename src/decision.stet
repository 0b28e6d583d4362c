// What the clerk says about a passage. Unlike an Answer, it isn't tied to one page's readings.
import ./answers { Answer }
import ./page { Page }
import ./typing

pub type Decision = chosen(reader: Size) | typed(passage: Text) | set_aside

// Fails with the first typed word that can't be used there.
pub fn Decision.answer_for(self, page: Page, stretch: Size) -> Answer {
  match self {
    :chosen(reader) => :chosen(reader)
    :typed(passage) => :typed(typing.parse(page, stretch, passage))
    :set_aside => :set_aside
  }
}
