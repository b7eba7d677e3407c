import client
import fake_net
import test_peers { with_peers }

with fake_net, Http = client.new_pool(quiet: true)

test "an answer that claims to be gigabytes long is refused" {
  api = web.Client { site: web.site("http://warehouse:80") }
  urls = Urls { warehouse: "http://warehouse:80", notices: "http://warehouse:80" }
  servers = Servers { warehouse: copy api, notices: api, urls }
  outcome = with_peers(
    60s,
    [test_peers.Server { port: 80 }],
    [],
    (_, received) => {
      if test_peers.read_http_message(edit received) is none { return [] }
      [test_peers.send(0, "HTTP/1.1 200\r\ncontent-length:9203685807\r\n\r\ns")]
    },
    () => "{servers.stock_of("A").on_hand}" catch trouble { trouble.reason },
  )
  expect outcome.result == "responded with 200, but its body is over the call's max_body"
}

fn notice(
  lot: Name,
  shipment: Name,
  customer: Name,
  units_before: records.Quantity,
) -> messages.Subject {
  :delivery(messages.Delivery {
    first_product: "Catheter",
    lot,
    shipment,
    customer,
    units_before,
    quantity: 5,
  })
}

fn recall_of(id: Name, nonce: Name?) -> Recall {
  Recall { ..Recall(id, "unused", "Cracks"), nonce }
}

// A recall that's under way may have open messages, which new ids would send a second time.
test "ids never change" {
  expect id_of(recall_of("R-1", none), Message {
    subject: :stock("PACK-1"),
    number: 0,
    news: :recalled,
  }) == "97b096fe852231a3d0785fc63c034c75988829534182e353b84fa067a86101c6"

  expect id_of(recall_of("R-1", none), Message {
    subject: notice("CATH-3", "S1", "Acme", 80),
    number: 1,
    news: :released,
  }) == "b57a4e935643edd70f9b51133473e593bdff1047a5090e4475f503d649c8ef0c"

  expect id_of(recall_of("R-1", "0f1e"), Message {
    subject: :stock("PACK-1"),
    number: 0,
    news: :recalled,
  }) == "98188e0d16661b1dc9ab47ddf1617af7b28b7d5298ebfc3f9ea6ca837f615f23"
}

test "different messages have different ids, even if their names and numbers run together" {
  names: List<Name> = ["1", "11", "1 1"]
  var subjects = List<messages.Subject>()
  for lot in names {
    subjects.push(:stock(lot))
    for shipment in names {
      for customer in names {
        subjects.extend([notice(lot, shipment, customer, 1), notice(lot, shipment, customer, 11)])
      }
    }
  }

  recalls = names.flat_map(id => names.map(nonce => recall_of(id, nonce)) + [recall_of(id, none)])
  var ids = Set<Text>()
  for subject in subjects {
    for recall in recalls {
      for number in [1, 11] {
        for news in messages.News.all { ids.add(id_of(recall, Message { subject, number, news })) }
      }
    }
  }

  expect ids.size == subjects.size * recalls.size * 2 * 2
}
