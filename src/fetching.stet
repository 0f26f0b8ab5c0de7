// Chooses the parcels that `get` writes.
import ./groups { Groups }

pub data UnknownNumber { number: List<u8> }

// Returns the parcel that has each of the numbers that are asked for, in their order.
pub fn find(numbers: Groups<u8>, asked: Set<List<u8>>) -> List<Size> fails UnknownNumber {
  claim succeeds == every number in asked.keys() { numbers.closed().has(number) }
  claim if succeeds {
    result.size == asked.size and every at, parcel in result {
      parcel < numbers.count() and numbers.closed()[parcel] == asked.keys()[at]
    }
  }

  var found: List<Size?> = List.filled(asked.size, none)
  for parcel in 0..numbers.count() {
    if asked.position(numbers.group(parcel)) is some(at) { found[at] = parcel }
  }

  var parcels = List<Size>()
  for at, parcel in found {
    parcels.push(parcel else fail UnknownNumber { number: asked.key_at(at) })
  }

  parcels
}
