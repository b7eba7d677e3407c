import client
import fake_net
import test_peers { with_peers }

with fake_net, Http = client.new_pool(quiet: true)

test "an answer that claims to be gigabytes long is refused" {
  api = web.Client { site: web.site("http://warehouse:80") }
  servers = Servers { warehouse: copy api, notices: api }
  outcome = with_peers(
    60s,
    [test_peers.Server { port: 80 }],
    [],
    (_, received) => {
      if test_peers.read_http_message(edit received) is none { return [] }
      [test_peers.send(0, "HTTP/1.1 200\r\ncontent-length:9203685807\r\n\r\ns")]
    },
    () => "{servers.stock_of("A").on_hand}" catch trouble { trouble.reason },
  )
  expect outcome.result == "responded with 200, but its body is over the call's max_body"
}
