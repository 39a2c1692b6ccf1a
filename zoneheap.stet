// An allocator that places blocks among fast, device-reachable and slow memories by their needs.

pub module

import ./abilities
import ./zones

pub type Abilities = abilities.Abilities
pub type Zone = zones.Zone
pub type ZoneError = zones.ZoneError
