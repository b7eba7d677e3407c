// What the warehouse says about one lot, at one instant.
import json { Json }
import ./json_parts
import ./records { Name, PositiveQuantity, Quantity }

// Units that were returned are in the warehouse's other counts again.
pub data Shipment { id: Name, customer: Name, quantity: PositiveQuantity, returned: Quantity = 0 }
  where returned <= quantity, "more units were returned than were shipped"

// An entry in the list of shipments that can't be used. `place` counts from 1.
pub data SetAside { place: Int, reason: Text }

// `held_by` has the id of each recall that has a hold on the lot.
pub data Stock {
  on_hand: Quantity,
  scrapped: Quantity,
  held_by: List<Name>,
  shipments: List<Shipment>,
  set_aside: List<SetAside> = [],
} where has_distinct_ids(shipments), "a shipment is listed twice"

pub Shipment is Json
pub Stock is Json { skip set_aside }

fn has_distinct_ids(shipments: [Shipment]) -> Bool {
  Set.of(shipments.map(shipment => shipment.id)).size == shipments.size
}

// A bad entry is set aside, so that it can't keep back the other buyers' notices. This only fails
// if the answer is wrong outside its entries.
pub fn parse(answer: [u8]) -> Stock {
  claim if succeeds {
    every Listing.sift returned sifted {
      result.shipments == sifted.0 and result.set_aside == sifted.1
    }
  }

  json.decode<Stock>(answer) catch e {
    (rest, items) = json_parts.lift_list(answer, "shipments") else fail e
    stock = json.decode<Stock>(rest)
    (shipments, set_aside) = listing_of(items).sift()
    Stock { ..stock, shipments, set_aside }
  }
}

type Entry = shipment(Shipment) | malformed(reason: Text)

// `ids` has each id as often as it's listed, in malformed entries too.
data Listing { entries: List<Entry> = [], ids: List<Text> = [] }

fn listing_of(items: [[u8]]) -> Listing {
  var listing = Listing {}
  for item in items {
    entry = Entry.shipment(json.decode<Shipment>(item)) catch e { :malformed("{e}") }
    match entry {
      :shipment(shipment) => listing.ids.push(shipment.id)
      :malformed(_) => listing.ids.append(json_parts.texts_named(item, "id"))
    }

    listing.entries.push(entry)
  }

  listing
}

fn Listing.sift(self) -> (List<Shipment>, List<SetAside>) {
  claim @is_sifted(@entries.size, result.0, result.1)

  var id_counts = Map<Text, Int>()
  for at, id in @ids {
    invariant every other: Text {
      (id_counts.get(other) else 0) == @ids[..at].count(listed => listed == other)
    }

    id_counts.increment(id)
  }

  var shipments = List<Shipment>(), set_aside = List<SetAside>()
  for at, entry in @entries {
    match entry {
      :shipment(shipment) if id_counts[shipment.id] == 1 => shipments.push(shipment)
      :shipment(shipment) => set_aside.push(SetAside {
        place: at + 1,
        reason: "another entry has its id, {shipment.id}",
      })
      :malformed(reason) => set_aside.push(SetAside { place: at + 1, reason })
    }
  }

  (shipments, set_aside)
}

// Of the first `count` entries, each sound one is used and each other one is set aside.
spec fn Listing.is_sifted(self, count: Int, used: [Shipment], set_aside: [SetAside]) -> Bool {
  used.size + set_aside.size == count and every at in 0..count {
    if @entries.get(at) is some(:shipment(shipment)) and @ids.count(id => id == shipment.id) == 1 {
      used.has(shipment)
    } else {
      set_aside.any(entry => entry.place == at + 1)
    }
  }
}
