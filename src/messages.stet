// The messages that a recall sends, and what they're about. A message about a lot's stock is a hold
// or its release, and one about a delivery is a recall notice or a release notice.
import json { Json }
import ./records { Name, PositiveQuantity, Quantity }
import ./renames { Rename }
import ./tracing { Affected }

// Units of one shipment. `units_before` is how many of its units earlier notices cover, which is 0
// unless the warehouse has corrected its quantity upward.
pub data Delivery {
  first_product: Name,  // It may have been corrected since, so send `products.to_send`.
  lot: Name,
  shipment: Name,
  customer: Name,
  units_before: Quantity,
  quantity: PositiveQuantity,
}

pub Delivery is Json { first_product as "product" }

// The units of one lot in one shipment. Claims number them from 0.
pub data Consignment { lot: Name, shipment: Name, customer: Name }

pub fn Delivery.consignment(self) -> Consignment {
  Consignment { lot: @lot, shipment: @shipment, customer: @customer }
}

pub spec fn Delivery.covers(self, consignment: Consignment, unit: Int) -> Bool {
  @consignment() == consignment and @units_before <= unit < @units_before + @quantity
}

// The units of one lot that went to one customer, over all their shipments.
pub data Purchase { customer: Name, lot: Name }

pub Purchase is Json
pub Purchase is Ordered

pub fn Purchase.renamed(self, rename: Rename) -> Purchase {
  Purchase { customer: rename.swap(@customer), lot: @lot }
}

pub fn Delivery.purchase(self) -> Purchase { Purchase { customer: @customer, lot: @lot } }

pub spec fn Delivery.is_of(self, purchase: Purchase) -> Bool {
  @customer == purchase.customer and @lot == purchase.lot
}

pub type Subject = stock(Name) | delivery(Delivery)
pub type Audience = warehouse | customers

pub fn Subject.lot(self) -> Name {
  match self {
    :stock(lot) => lot
    :delivery(delivery) => delivery.lot
  }
}

pub fn Subject.audience(self) -> Audience {
  match self {
    :stock(_) => :warehouse
    :delivery(_) => :customers
  }
}

pub fn Subject.renamed(self, rename: Rename) -> Subject {
  match self {
    :stock(lot) => :stock(lot)
    :delivery(units) => :delivery(Delivery { ..units, customer: rename.swap(units.customer) })
  }
}

pub type News = recalled | released

pub fn Subject.true_news(self, affected: Affected) -> News {
  claim (result == :recalled) == affected.has(@lot())

  if affected.has(@lot()) { :recalled } else { :released }
}

// A part of an update. It has the subjects of one audience whose true news is `news`.
pub data Stage { audience: Audience, news: News }

pub fn Subject.stage(self, affected: Affected) -> Stage {
  Stage { audience: @audience(), news: @true_news(affected) }
}

// `number` counts the earlier messages about the subject, so no two messages are equal.
pub data Message { subject: Subject, number: Int, news: News }

pub fn Message.describe(self) -> Text {
  match @subject {
    :stock(lot) => if @news == :recalled { "hold on lot {lot}" } else { "release of lot {lot}" }
    :delivery(units) => {
      kind = if @news == :recalled { "recall" } else { "release" }
      "{kind} notice to {units.customer} for {units.quantity} of lot {units.lot} in shipment {units.shipment}"
    }
  }
}

pub type Outcome = delivered | canceled
