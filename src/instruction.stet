// What a stocker is told to do with one case.
import ./product { Quantity, Storage }
import ./shelf { Kind }

pub data Stop { kind: Kind, shelf: Text, units: Quantity }

pub data Instruction {
  stops: List<Stop> = [],
  back_room_units: Size,
  storage: Storage?,  // This is none for a product that the store doesn't list.
}

pub spec fn units_to(stops: [Stop], shelf: Str) -> Int {
  stops.sum(stop => if stop.shelf == shelf { stop.units } else { 0 })
}

pub fn Instruction.text(self) -> Text {
  var parts = @stops.map(stop => "{stop.units} to {stop.kind.label} {stop.shelf}")
  if @back_room_units > 0 {
    parts.push("{@back_room_units} to {(@storage else Storage.ambient).back_room}")
  }

  var text = parts.join(", ")
  if @storage is none {
    text.add(" | WARNING: unknown product, check whether it has to be kept cold")
  }

  text
}
