// All that a secretary enters.
import json { Json }
import ./days { Day }
import ./entry { Mistake }
import ./names { tidy }
import ./roll { Roll }

pub data Club {
  name: Text = "",
  founders_by: Day? = none,
  roll: Roll = Roll(),
  is_sample: Bool = false,
}

pub Club is Json { is_saved = true }

pub fn Club.title(self) -> Text {
  if @name.is_blank() { "Your club" } else { @name }
}

pub data Details { name: Text, founders_by: Day? }

pub fn Club.details(self) -> Details { Details { name: @name, founders_by: @founders_by } }

// `seen` is what the secretary was shown, which another tab may since have changed.
pub fn Club.set_details(edit self, seen: Details, wanted: Details) {
  claim succeeds == ((old self).details() == seen)
  claim if fails { self == old self }
  claim @roll == old @roll

  if @details() != seen { fail Mistake.changed_meanwhile }
  (@name, @founders_by) = (tidy(wanted.name), wanted.founders_by)
}
