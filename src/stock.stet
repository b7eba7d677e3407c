// What the warehouse says about one lot, at one instant.
import json { Json }
import ./records { Name, PositiveQuantity, Quantity }

// Units that were returned are in the warehouse's other counts again.
pub data Shipment { id: Name, customer: Name, quantity: PositiveQuantity, returned: Quantity = 0 }
  where returned <= quantity, "more units were returned than were shipped"

// `held_by` has the id of each recall that has a hold on the lot.
pub data Stock {
  on_hand: Quantity,
  scrapped: Quantity,
  held_by: List<Name>,
  shipments: List<Shipment>,
} where has_distinct_ids(shipments), "a shipment is listed twice"

pub Stock is Json

fn has_distinct_ids(shipments: [Shipment]) -> Bool {
  Set.of(shipments.map(shipment => shipment.id)).size == shipments.size
}
