// What a stocker is told to do with one case.
import time { Date }
import ./product { Quantity, Storage }
import ./shelf { Kind }

pub data Stop { kind: Kind, shelf: Text, units: Quantity }

// Dated stock on the sales floor.
pub data Batch { kind: Kind, shelf: Text, expires: Date }

pub data Instruction {
  stops: List<Stop> = [],
  back_room_units: Size,
  storage: Storage?,            // This is none for a product that the store doesn't list.
  outlasted_by: Batch? = none,  // Stock that's already out, and expires later than this case.
}

pub spec fn units_to(stops: [Stop], shelf: Str) -> Int {
  stops.sum(stop => if stop.shelf == shelf { stop.units } else { 0 })
}

pub fn Instruction.destinations(self) -> Text {
  var parts = @stops.map(stop => "{stop.units} to {stop.kind.label} {stop.shelf}")
  if @back_room_units > 0 {
    parts.push("{@back_room_units} to {(@storage else Storage.ambient).back_room}")
  }

  parts.join(", ")
}

pub fn Instruction.text(self) -> Text {
  var text = @destinations()
  if @outlasted_by is some(batch) {
    text.add(
      " | WARNING: expires before stock on {batch.kind.label} {batch.shelf} ({batch.expires})"
    )
  }

  if @storage is none {
    text.add(" | WARNING: unknown product, check whether it has to be kept cold")
  }

  text
}
