// The state of the interface, and what the user can do to it. There are no ports here.
import ./fields { Name, Refusal, parse_name, parse_sheets }
import ./outline { Document, DocumentId, Outline, Row }

// A question that's answered by typing a line.
pub type Question = new_section | new_title | new_pages(title: Name)

pub data Prompt { question: Question, typed: Text, problem: Text = "" }

pub data App {
  draft: Outline = Outline.new(),
  // The selected row of the outline.
  cursor: Size = 0,
  prompt: Prompt? = none,
}

pub fn App.ask(edit self, take question: Question, typed: Str = "") {
  @prompt = Prompt { question, typed }
}

// An answer that's refused stays in its prompt, to be corrected.
pub fn App.submit(edit self) {
  prompt = @prompt.take() else return
  @answer(prompt.question, prompt.typed) catch refusal {
    @prompt = Prompt { ..prompt, problem: refusal.reason }
  }
}

fn App.answer(edit self, question: Question, typed: Str) {
  match question {
    :new_section => @add(:item(:divider(parse_name(typed))))
    :new_title => @ask(:new_pages(parse_name(typed)))
    :new_pages(title) => {
      id = DocumentId(@draft.documents().size + 1)
      @add(:item(:document(Document { id, title, pages: parse_sheets(typed) })))
    }
  }
}

pub fn App.add_volume(edit self) {
  @add(:volume) catch _ { panic("only a name can be refused") }
}

fn App.add(edit self, take row: Row) {
  @draft.insert_after(@cursor, row)
  @cursor += 1
}
