// What the screen shows that takes work to find out. It's made once for each change to the case.
import ./cases { Case }
import ./outline { Item, Paper }
import ./outsiders { Doubt }
import ./packet
import ./pages { Page }
import ./plan { Plan }
import ./sheets
import ./tabs { Register }
import ./updates { Update, plan_from_latest }
import ./wording { summary }

// What someone who holds the latest edition would do with an item.
pub type Hint = move | insert

// What the screen says of a holder who needs a sheet.
pub data ToDo {
  summary: Text,
  sheet: Page,
  has_returns: Bool,
  // Nothing that's printed for an outsider may hint at this.
  doubt: Doubt?,
}

pub type Preview {
  pub readonly register: Register,
  pub readonly printing_list: Page,
  // This has an entry for each holder in turn, which is none for one who's up to date.
  pub readonly to_dos: List<ToDo?>,
  pub readonly status: Text,
  hints: Map<Paper, Hint>,
}

pub fn Preview.new(case: Case) -> Preview {
  register = case.current_register()
  each_holder = updates.for_holders(case)
  printing_list = packet.printing_list(case, register, each_holder)
  to_dos = each_holder.map(due => due.map(update => ToDo(case, register, update)))
  latest = case.editions.last() else return Preview {
    register,
    printing_list,
    to_dos,
    status: "Nothing issued yet",
    hints: Map(),
  }

  steps = plan_from_latest(case)
  status = if not case.has_changes() {
    "Edition {case.editions.size}, issued {latest.date}"
  } else {
    "Since edition {case.editions.size}: {summary(steps)}"
  }

  Preview { register, printing_list, to_dos, status, hints: hints_in(steps) }
}

fn ToDo.new(case: Case, register: Register, update: Update) -> ToDo {
  work = summary(update.steps, update.returns.size)
  ToDo {
    summary: if update.doubt is none { work } else { "CHECK, {work}" },
    sheet: sheets.sheet(case, register, update),
    has_returns: not update.returns.is_empty(),
    doubt: update.doubt,
  }
}

fn hints_in(steps: Plan) -> Map<Paper, Hint> {
  var hints = Map<Paper, Hint>()
  for placement in steps.placements {
    for item in placement.items {
      hints[item.paper()] = if placement.is_move { :move } else { :insert }
    }
  }

  hints
}

pub fn Preview.hint_for(self, item: Item) -> Hint? { @hints.get(item.paper()) }

// Returns how many holders have, or may have, something to return.
pub fn Preview.returners(self) -> Int {
  @to_dos.count(due => due is some(to_do) and (to_do.has_returns or to_do.doubt is not none))
}
