// Customers' changes of name.
import json { Json }
import ./records { Name }

pub data Rename { from: Name, to: Name }

pub Rename is Json { removed = ["shipments"] }

// The two names trade places, so different customers never end up with the same one.
pub fn Rename.swap(self, name: Name) -> Name {
  if name == @from { @to } else if name == @to { @from } else { name }
}

// The name that stands for a customer in their messages' ids, which no rename changes. If it did,
// an unconfirmed notice could land twice. Whoever takes a freed name doesn't take its ids.
pub fn name_in_ids(history: [Rename], customer: Name) -> Name {
  claim result == undone(history, customer)

  var name = customer
  for at, rename in reverse history {
    invariant undone(history[..at], name) == undone(history, customer)

    name = rename.swap(name)
  }

  name
}

pub spec fn undone(history: [Rename], name: Name) -> Name {
  latest = history.last() else return name
  undone(history[..history.size - 1], latest.swap(name))
}

pub proof fn names_stay_apart(history: [Rename], a: Name, b: Name) {
  claim if a != b { undone(history, a) != undone(history, b) }

  if history.last() is some(latest) {
    names_stay_apart(history[..history.size - 1], latest.swap(a), latest.swap(b))
  }
}

// `customer` is the present name of someone who used to be called `name`.
pub data FormerName { name: Name, customer: Name }

// They're in the order that they were given up. A customer who goes back to an earlier name forgets
// those that they've had since, which may have been another buyer's all along.
pub fn former_names(history: [Rename]) -> List<FormerName> {
  var names = List<FormerName>()
  for rename in history {
    if names.find(FormerName { name: rename.to, customer: rename.from }) is some(at) {
      since = names.split_off(at)
      names.append(since.filter(former => former.customer != rename.from))
    } else {
      names.push(FormerName { name: rename.from, customer: rename.from })
    }

    for edit former in names {
      if former.customer == rename.from { former.customer = rename.to }
    }
  }

  names
}
