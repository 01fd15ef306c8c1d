// The format of a fixture: indented JSON, so that a change to one can be reviewed.

import json { Json }
import ./exchanges { Exchange, Headers, Reply, Request }

data SavedFixture { exchanges: List<SavedExchange> }
data SavedExchange { request: SavedRequest, reply: SavedReply }
data SavedRequest { method: Text, url: Text, headers: Headers, body: SavedBody }
data SavedReply { status: u16, headers: Headers, body: SavedBody }
type SavedBody = text(Text) | base64(List<u8>)

SavedFixture is Json { is_saved = true }

pub fn encode(exchanges: [Exchange]) -> Text {
  claim decode(result) == exchanges

  json.pretty(json.encode(SavedFixture { exchanges: exchanges.map(SavedExchange.of) })) + "\n"
}

pub fn decode(file: [u8]) -> List<Exchange> fails json.Error {
  json.decode<SavedFixture>(file).exchanges.map(saved => saved.exchange())
}

fn SavedExchange.of(exchange: Exchange) -> SavedExchange {
  Exchange { request, reply } = exchange
  SavedExchange {
    request: SavedRequest {
      method: request.method,
      url: request.url,
      headers: request.headers,
      body: SavedBody.of(request.body),
    },
    reply: SavedReply {
      status: reply.status,
      headers: reply.headers,
      body: SavedBody.of(reply.body),
    },
  }
}

fn SavedExchange.exchange(self) -> Exchange {
  Exchange {
    request: Request {
      method: @request.method,
      url: @request.url,
      headers: @request.headers,
      body: @request.body.bytes(),
    },
    reply: Reply { status: @reply.status, headers: @reply.headers, body: @reply.body.bytes() },
  }
}

fn SavedBody.of(body: [u8]) -> SavedBody {
  if body.utf8() is some(text) { :text(text) } else { :base64(body) }
}

fn SavedBody.bytes(self) -> List<u8> {
  match self {
    :text(text) => copy text.bytes
    :base64(bytes) => bytes
  }
}
