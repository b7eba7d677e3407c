// Takes JSON apart by its quotes, brackets and commas alone, so that each part can be decoded by
// itself. std/json refuses a whole text for one NaN, raw tab or Latin-1 byte, even in a RawJson.
import json

const blank = ascii_set(" \t\r\n")

// Returns the object with its list `name` emptied, and that list's items. Returns none if it has
// no such list, or if it isn't clear where each item ends.
pub fn lift_list(object: [u8], name: Str) -> (List<u8>, List<[u8]>)? {
  members = try parts(object.strip_prefix("\u{feff}") else object, "\{", "\}")
  at = try members.find_where(member => value_if_named(member, name) is not none)
  items = try parts(try value_if_named(members[at], name), "[", "]")
  if not items.all(is_one_item) { return none }

  // The padding keeps an error's offset right.
  emptied = "{json.quote(name)}:[]".pad_end(members[at].size)
  var kept = copy members
  kept[at] = emptied.bytes
  (concat(["\{", kept.join(","), "\}"]), items)
}

// Returns each text that the object has under this name, whatever its other members are like.
pub fn texts_named(object: [u8], name: Str) -> List<Text> {
  members = parts(object, "\{", "\}") else return []
  members.filter_map(member => text_of(try value_if_named(member, name)))
}

fn value_if_named(member: [u8], name: Str) -> [u8]? {
  (key, value) = member.cut(':')
  if text_of(key) == name { value } else { none }
}

fn text_of(value: [u8]) -> Text? { json.unquote(try value.trim_chars(blank).utf8()) }

// A comma too many or too few is a mistake in the list, and not in one of its items.
fn is_one_item(item: [u8]) -> Bool {
  match item.trim_chars(blank).first() {
    none => false
    some('{') => parts(item, "\{", "\}") is not none
    some('[') => parts(item, "[", "]") is not none
    else => not item.has('{') or text_of(item) is not none
  }
}

// Cuts an object or a list at its own commas. Returns none unless its quotes and brackets pair up.
fn parts(value: [u8], opening: Str, closing: Str) -> List<[u8]>? {
  inside = try (try value.trim_chars(blank).strip_prefix(opening)).strip_suffix(closing)
  var found = List<[u8]>(), start = 0, depth = 0, is_quoted = false, is_escaped = false
  if inside.trim_chars(blank).is_empty() { return found }

  for at, byte in inside {
    match byte {
      _ if is_escaped => is_escaped = false
      '"' => is_quoted = not is_quoted
      _ if is_quoted => is_escaped = byte == '\\'
      '{' | '[' => depth += 1
      '}' | ']' => if depth == 0 { return none } else { depth -= 1 }
      ',' if depth == 0 => {
        found.push(inside[start..at])
        start = at + 1
      }
      else => {}
    }
  }

  if is_quoted or depth > 0 { return none }
  found.push(inside[start..])
  found
}
