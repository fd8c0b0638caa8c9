// What a tool sends to a running car.

import ./description { Address }

// The car has to take these bytes all at once. `address` is the controller's, of the first byte.
pub data Write { address: Address, bytes: List<u8> }
