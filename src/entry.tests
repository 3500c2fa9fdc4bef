import codec
import ./syntax

fn record_in_hex(entry: Entry) -> Text { codec.hex(entry.to_record()) }

// A change to any of these would strand the journals that have already been written.
test record_in_hex {
  :by_hand(:open(:oxygen))       => "c179d6c19717c09fe1"
  :by_hand(:close(:vacuum))      => "c179d6c1e81cc0f801"
  :by_hand(:set(:argon, 20_000)) => "c179d6c224c1c0a5d819204e"
  :start                         => "c0f461"
  :step(0, :move(:open(:vent)))  => "c24bdd00c15f18c19717c049c7"
  :step(999, :wait(600))         => "c24bdd19e703c18ec5195802"
  :older_abort                   => "c0d26f"
  :abort_and_shut_off            => "c0b6f1"
}

test "a recipe's record spells each kind of condition as it always has" {
  text = "wait 1 when nitrous open and methane closed and manifold <= 101 and hydrogen >= 5 "
    + "and blend nitrogen <= 1000000 and blend argon >= 1"
  record = "c1eebf82df30019d43616c6ca10257509bea66c19717c0d23ec12bbbc0fa75c29939c0"
    + "17dd1865c20ccbc15db6c010a405c2195ec08f4c1a40420fc25029c0a5d801c18ec501"
  expect record_in_hex(:load(syntax.parse_recipe("all", text))) == record
}
