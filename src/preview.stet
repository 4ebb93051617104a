// What the screen shows that takes work to find out. It's made once for each change to the case.
import ./cases { Case }
import ./outline { Item, Paper }
import ./packet { Packet }
import ./tabs { Register }
import ./updates { plan_from_latest }
import ./wording { summary }

// What someone who holds the latest edition would do with an item.
pub type Hint = move | insert

pub type Preview {
  pub readonly register: Register,
  pub readonly packet: Packet,
  pub readonly status: Text,
  hints: Map<Paper, Hint>,
}

pub fn Preview.new(case: Case) -> Preview {
  register = case.current_register()
  printable = Packet(case, register)
  latest = case.editions.last()
    else return Preview { register, packet: printable, status: "Nothing issued yet", hints: Map() }

  steps = plan_from_latest(case)
  var hints = Map<Paper, Hint>()
  for placement in steps.placements {
    for item in placement.items {
      hints[item.paper()] = if placement.is_move { :move } else { :insert }
    }
  }

  status = if not case.has_changes() {
    "Edition {case.editions.size}, issued {latest.date}"
  } else {
    "Since edition {case.editions.size}: {summary(steps)}"
  }

  Preview { register, packet: printable, status, hints }
}

pub fn Preview.hint_for(self, item: Item) -> Hint? { @hints.get(item.paper()) }
