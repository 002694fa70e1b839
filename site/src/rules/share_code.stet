// A summer and a street, written as text that can go in a link.
import codec
import ./almanac { summer_with_id }
import ./sketch
import ./street { Street }
import ./summer { Summer }

pub fn write(summer: Summer, street: Street) -> Text {
  "{summer.id}.{codec.base64_url(sketch.write(street))}"
}

pub fn parse(code: Str) -> (Summer, Street)? {
  (id, encoded) = code.cut('.')
  summer = try summer_with_id(id)
  bytes = try codec.from_base64_exact(try encoded, codec.base64_url_safe)
  street = try summer.read_street(try bytes.utf8())
  (summer, street)
}
