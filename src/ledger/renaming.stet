// Moves a customer's threads to their new name.
part of ledger

// Each of `from`'s threads is now `to`'s, and every other thread is as it was.
pub spec fn Ledger.has_moved(self, earlier: Ledger, from: Name, to: Name) -> Bool {
  every lot: Name {
    @threads.get(:stock(lot)) == earlier.threads.get(:stock(lot))
  }
    and every delivery: Delivery {
      if delivery.customer == from {
        not @watches(:delivery(delivery))
          and @threads.get(:delivery(Delivery { ..delivery, customer: to }))
            == earlier.threads.get(:delivery(delivery))
      } else if delivery.customer == to {
        not earlier.watches(:delivery(delivery))
      } else {
        @threads.get(:delivery(delivery)) == earlier.threads.get(:delivery(delivery))
      }
    }
}

// The threads keep their order, which `is_intact` relies on.
pub fn Ledger.rename(edit self, rename: Rename) {
  claim @is_renaming_of(old self, rename)
  claim if (old self).counts_units_once() { @counts_units_once() }
  claim every purchase: Purchase {
    @told_count(purchase) == (old self).told_count(purchase.renamed(rename))
  }

  var threads = Map<Subject, Thread>()
  for subject, thread in @threads {
    invariant every other: Subject {
      threads.get(other)
        == if _rest.has(other.renamed(rename)) { none } else { @threads.get(other.renamed(rename)) }
    }

    invariant threads.keys() + _rest.keys().map(other => other.renamed(rename))
      == @threads.keys().map(other => other.renamed(rename))

    threads[subject.renamed(rename)] = thread
  }

  @threads = threads
  proof renaming_keeps_units(old self, self, rename)
  prove every purchase: Purchase {
    @told_count(purchase) == (old self).told_count(purchase.renamed(rename))
  } by {
    renaming_keeps_told(old self, self, rename, purchase, (old @threads).keys())
  }
}

spec fn Ledger.is_renaming_of(self, earlier: Ledger, rename: Rename) -> Bool {
  every subject: Subject {
    @threads.get(subject) == earlier.threads.get(subject.renamed(rename))
  }
}

proof fn renaming_keeps_units(earlier: Ledger, later: Ledger, rename: Rename) {
  require later.is_renaming_of(earlier, rename)
  claim if earlier.counts_units_once() { later.counts_units_once() }

  prove every delivery: Delivery {
    moved = Delivery { ..delivery, customer: rename.swap(delivery.customer) }
    earlier.watches(:delivery(delivery)) == later.watches(:delivery(moved))
  }

  prove every consignment: Consignment {
    every unit: Int {
      former = Consignment { ..consignment, customer: rename.swap(consignment.customer) }
      if earlier.covers(former, unit) { later.covers(consignment, unit) }
    }
  }
}

proof fn renaming_keeps_told(
  earlier: Ledger,
  later: Ledger,
  rename: Rename,
  purchase: Purchase,
  subjects: [Subject],
) {
  require later.is_renaming_of(earlier, rename)
  claim subjects
      .map(subject => subject.renamed(rename))
      .sum(subject => later.told_in(subject, purchase))
    == subjects.sum(subject => earlier.told_in(subject, purchase.renamed(rename)))

  if subjects.size > 0 {
    renaming_keeps_told(earlier, later, rename, purchase, subjects[..subjects.size - 1])
  }
}
