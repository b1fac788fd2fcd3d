// Bays to start from. Their figures are made up for teaching, and describe no real place.
import ./bay { Bay }
import ./saved

const herring_bay_file: Str = embed "examples/herring_bay.json"
const textbook_chain_file: Str = embed "examples/textbook_chain.json"
const polar_sound_file: Str = embed "examples/polar_sound.json"
const mudflat_estuary_file: Str = embed "examples/mudflat_estuary.json"

pub table Example | label: Str        | file: Str {
  herring_bay     | "Herring Bay"     | herring_bay_file
  textbook_chain  | "Textbook chain"  | textbook_chain_file
  polar_sound     | "Polar Sound"     | polar_sound_file
  mudflat_estuary | "Mudflat Estuary" | mudflat_estuary_file
}

pub fn Example.load(self) -> Bay {
  saved.from_text(@file) catch _ { panic("every example is tested") }
}
