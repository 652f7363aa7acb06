// The refinery's shutdowns, which are the only times that a tube can be reached.
import json { Json }
import ./days { Day }
import ./names { Name }

// Both days are part of the shutdown.
pub data Period is Json { starts_on: Day, ends_on: Day }
  where starts_on <= ends_on, "can't end before it starts"

pub fn Period.overlaps(self, other: Period) -> Bool {
  @starts_on <= other.ends_on and other.starts_on <= @ends_on
}

pub data Shutdown is Json { name: Name, starts_on: Day, ends_on: Day }
  where starts_on <= ends_on, "can't end before it starts"

pub fn Shutdown.period(self) -> Period { Period { starts_on: @starts_on, ends_on: @ends_on } }
