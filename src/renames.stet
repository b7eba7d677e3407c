// Customers' changes of name.
import ./records { Name }

pub data Rename { from: Name, to: Name }

// The two names trade places, so different customers never end up with the same one.
pub fn Rename.swap(self, name: Name) -> Name {
  if name == @from { @to } else if name == @to { @from } else { name }
}
