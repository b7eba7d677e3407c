// The calls to the warehouse and to the notice server. README.md has their API.
import codec
import json { Json }
import settings
import sha256
import web
import ./ledger { Ledger }
import ./messages { Audience, Delivery, Message, Outcome }
import ./products
import ./recall { Recall }
import ./records { Name }
import ./renames
import ./stock { Stock }
import ./urls { Urls }

pub type Servers { warehouse: web.Client, notices: web.Client, pub readonly urls: Urls }

pub fn from_settings() -> Servers {
  Servers {
    warehouse: with_retries(web.from_env(url: "WAREHOUSE_URL", bearer: "WAREHOUSE_TOKEN")),
    notices: with_retries(web.from_env(url: "NOTICES_URL", bearer: "NOTICES_TOKEN")),
    urls: Urls {
      warehouse: text_of(settings.url("WAREHOUSE_URL")),
      notices: text_of(settings.url("NOTICES_URL")),
    },
  }
}

fn text_of(url: Url?) -> Text { Str(url else panic("a client was made from this setting")) }

// Every call here is safe to repeat.
fn with_retries(api: web.Client) -> web.Client {
  retry = web.Retry { statuses: [429, 500, 502, 503, 504], keep_last_response: true }
  web.Client { ..api, retry }
}

// A call with no usable answer, which may still take effect. `may_be_outage` means that a server
// that's out would fail in this way. So might a working one, for just one lot or customer.
pub data Trouble { reason: Text, may_be_outage: Bool }

fn answer_of<T: Owned>(sent: web.SendResult, parse: fn([u8]) -> T fails json.Error) -> T {
  :response(response) = sent else fail Trouble { reason: sent.describe(), may_be_outage: true }
  if response.status is not 200..=299 {
    may_be_outage = response.status is 401 | 429 | 502..=504
    fail Trouble { reason: "the server answered {response.status}", may_be_outage }
  }

  parse(response.body) catch e {
    fail Trouble { reason: "the server's answer is invalid: {e}", may_be_outage: false }
  }
}

// A message has the same id in every run of its recall, so that its server can recognize a repeat.
fn id_of(recall: Recall, message: Message) -> Text {
  claim result == codec.hex(sha256.sha256(id_text(recall, message)))

  codec.hex(sha256.sha256(id_text(recall, message)))
}

fn id_text(recall: Recall, message: Message) -> Text {
  claim result.parts('\n') == id_lines(recall, message)

  proof records.name_is_one_line(recall.id)
  proof records.name_is_one_line(message.subject.lot())
  about = match message.subject {
    :stock(lot) => "{lot}"
    :delivery(units) => {
      customer = renames.name_in_ids(recall.renames, units.customer)
      proof records.name_is_one_line(units.shipment)
      proof records.name_is_one_line(customer)
      "{units.lot}\n{units.shipment}\n{customer}\n{units.units_before}"
    }
  }

  text = "{recall.id}\n{message.number}\n{message.news.name}\n{about}"
  nonce = recall.nonce else return text
  proof records.name_is_one_line(nonce)
  "{text}\n{nonce}"
}

spec fn id_lines(recall: Recall, message: Message) -> [[u8]] {
  start = [recall.id.bytes, signed_decimal(message.number), message.news.name.bytes]
  lines = match message.subject {
    :stock(lot) => start + [lot.bytes]
    :delivery(units) => start + [
      units.lot.bytes,
      units.shipment.bytes,
      renames.undone(recall.renames, units.customer).bytes,
      signed_decimal(units.units_before),
    ]
  }

  if recall.nonce is some(nonce) { lines + [nonce.bytes] } else { lines }
}

// Different messages hash different texts, so only a collision of SHA-256 could give them one id.
// The text leaves out a delivery's product and quantity, which is safe because no two deliveries in
// a ledger start at the same unit.
pub proof fn ids_differ(
  ledger: Ledger,
  recall_a: Recall,
  a: Message,
  recall_b: Recall,
  b: Message,
) {
  claim if not recall_a.is_same_recall(recall_b) { id_text(recall_a, a) != id_text(recall_b, b) }
  claim if a != b
      and ledger.counts_units_once()
      and ledger.watches(a.subject)
      and ledger.watches(b.subject) {
    id_text(recall_a, a) != id_text(recall_a, b)
  }

  if a.subject is :delivery(units_a) and b.subject is :delivery(units_b) {
    renames.names_stay_apart(recall_a.renames, units_a.customer, units_b.customer)
  }
}

// So a notice that landed unconfirmed before a rename is known for a repeat after it.
pub proof fn renaming_keeps_ids(
  earlier: Recall,
  later: Recall,
  from: Name,
  to: Name,
  message: Message,
) {
  require renames.has_renamed(later, earlier, from, to) and earlier.ledger.watches(message.subject)
  claim if message.subject is :delivery(units) and units.customer == from {
    moved = Message { ..message, subject: :delivery(Delivery { ..units, customer: to }) }
    id_text(later, moved) == id_text(earlier, message)
  } else {
    id_text(later, message) == id_text(earlier, message)
  }
}

type Action = hold | release
data Order is Json { recall: Name, lot: Name, action: Action }

type NoticeKind = recall | release

data Notice is Json {
  recall: Name,
  reason: Text,
  kind: NoticeKind,
  customer: Name,
  product: Name,
  lot: Name,
  shipment: Name,
  quantity: Int,
}

data Receipt is Json { state: Outcome }

fn body_of(recall: Recall, message: Message) -> Text {
  is_recalled = message.news == :recalled
  match message.subject {
    :stock(lot) => json.encode(Order {
      recall: recall.id,
      lot,
      action: if is_recalled { :hold } else { :release },
    })
    :delivery(units) => json.encode(Notice {
      recall: recall.id,
      reason: recall.reason,
      kind: if is_recalled { :recall } else { :release },
      customer: units.customer,
      product: products.to_send(recall.corrected_products, units),
      lot: units.lot,
      shipment: units.shipment,
      quantity: units.quantity,
    })
  }
}

// Returns `:canceled` if an earlier run had already canceled the message.
pub fn Servers.send(self, recall: Recall, message: Message) -> Outcome {
  body = body_of(recall, message)
  @call_about(recall, message, web.Request { method: "PUT", body: :json(body) })
}

// Returns `:delivered` if it's too late to cancel the message.
pub fn Servers.cancel(self, recall: Recall, message: Message) -> Outcome {
  @call_about(recall, message, web.Request { method: "DELETE" })
}

fn Servers.call_about(self, recall: Recall, message: Message, call: web.Request) -> Outcome {
  @call_with_id(message.subject.audience(), id_of(recall, message), call)
}

fn Servers.call_with_id(self, audience: Audience, id: Str, call: web.Request) -> Outcome {
  sent = match audience {
    :warehouse => @warehouse.send("/orders/{id}", call)
    :customers => @notices.send("/notices/{id}", call)
  }

  answer_of(sent, body => json.decode<Receipt>(body)).state
}

// This is room for about a million shipments of one lot. The client sets aside as much memory as an
// answer's header asks for, so there has to be a limit.
const max_stock_bytes = 64 << 20

pub fn Servers.stock_of(self, lot: Name) -> Stock {
  sent = @warehouse.send("/stock?lot={lot}", web.Request { max_body: max_stock_bytes })
  answer_of(sent, stock.parse)
}

// A call about these changes nothing, and no one lot or customer can be to blame if it fails.
const unused_id: Text = "0".repeat(64)
const unused_lot: Name = "no-such-lot"

pub fn Servers.is_out_for_messages(self, audience: Audience) -> Bool {
  claim before web.Client.send(_, _, call) { call.method == "DELETE" }

  _ = @call_with_id(audience, unused_id, web.Request { method: "DELETE" }) catch trouble {
    return trouble.may_be_outage
  }

  false
}

pub fn Servers.is_out_for_stock(self) -> Bool {
  _ = @stock_of(unused_lot) catch trouble { return trouble.may_be_outage }
  false
}
