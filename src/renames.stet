// Customers' changes of name.
import json { Json }
import ./records { Name }

pub data Rename { from: Name, to: Name }

pub Rename is Json

// The two names trade places, so different customers never end up with the same one.
pub fn Rename.swap(self, name: Name) -> Name {
  if name == @from { @to } else if name == @to { @from } else { name }
}

// The name that stands for a customer in their messages' ids, which no rename changes. If it did,
// an unconfirmed notice could land twice. Whoever takes a freed name doesn't take its ids.
pub fn name_in_ids(history: [Rename], customer: Name) -> Name {
  var name = customer
  for rename in reverse history { name = rename.swap(name) }
  name
}
