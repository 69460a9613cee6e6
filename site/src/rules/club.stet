// All that a secretary enters.
import json { Json }
import ./days { Day }
import ./roll { Roll }

pub data Club {
  name: Text = "",
  founders_by: Day? = none,
  roll: Roll = Roll(),
  is_sample: Bool = false,
}

pub Club is Json

pub fn Club.title(self) -> Text {
  if @name.is_blank() { "Your club" } else { @name }
}
