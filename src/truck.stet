// A truck, as it's saved.
import unicode
import server/store

pub type TruckName = Text
  where not it.is_blank() and it.char_count() <= 16, "Enter a name of up to 16 characters."

// The largest haul trucks carry about 450 tonnes.
pub type Payload = Int where 1 <= it <= 500, "Enter whole tonnes, from 1 to 500."

pub data Truck { name: TruckName, payload: Payload, is_parked: Bool = false }

pub data TruckIndexes { name: store.Index<Text> }

pub TruckIndexes is store.Indexes<Text, Truck> {
  fn add_keys(edit self, _id: Text, truck: Truck) { @name.add_unique(unicode.name_key(truck.name)) }
}
